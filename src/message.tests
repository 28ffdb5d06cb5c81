import codec

fn sample() -> KeepList {
  KeepList {
    node: 2,
    terms: Terms { round: 3, spare_from: Moment.epoch() - 1us, expires: Moment.epoch() + 258us },
    filter: Filter { seed: 0xabcd, probes: 4, coverage: 0x1234_5678, bits: [0xf0, 0x0f] },
  }
}

test "the format, worked by hand" {
  fields = [
    "02000000",
    "02000000",
    "03000000",
    "ffffffffffffffff",
    "0201000000000000",
    "cdab000000000000",
    "04",
    "78563412",
    "f00f",
  ]

  bytes = encode(sample())
  expect codec.hex(bytes[..43]) == fields.join("")
  expect bytes[43..] == crc.crc64(0, bytes[..43]).le_bytes()
}

test "decoding undoes encoding" (list: KeepList) { expect decode(encode(list)) == list }

test "any two flipped bits are noticed" {
  var bytes = encode(sample())
  for first in 0..8 * bytes.size {
    bytes[first / 8] ^= u8(1) << (first % 8)
    for second in 0..first {
      bytes[second / 8] ^= u8(1) << (second % 8)
      expect decode(bytes) is none
      bytes[second / 8] ^= u8(1) << (second % 8)
    }

    bytes[first / 8] ^= u8(1) << (first % 8)
  }
}

test "a message that's cut short, too long or blank is refused" {
  bytes = encode(sample())
  for size in 0..bytes.size { expect decode(bytes[..size]) is none }
  expect decode(concat([bytes, "\n"])) is none
  expect decode(List.filled(each(overhead, overhead + 1), u8(0))) is none
}

test "an impossible field is refused, even with a good checksum" {
  // These are the top bytes of the two times, and the probes.
  (at, value) = each((19, 0x7f), (27, 0x7f), (36, 0), (36, 33))
  var bytes = encode(sample())
  bytes[at] = u8(value)
  bytes.store_le64(43, crc.crc64(0, bytes[..43]))
  expect decode(bytes) is none
}
