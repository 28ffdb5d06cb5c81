// The message that the office sends a node, and its bytes. Numbers are little-endian.
//
//   offset  size
//        0     4  the size of the filter's table in bytes, n
//        4     4  the node that it's for
//        8     4  the round
//       12     8  spare_from, in microseconds since 1970
//       20     8  expires, likewise
//       28     8  the filter's seed
//       36     1  the filter's probes
//       37     4  the filter's coverage, which is ffffffff if it covers the whole node
//       41     n  the filter's table
//   41 + n     8  the CRC-64 of everything above
//
// One flipped bit in a table could discard live pieces, so nothing is trusted without the checksum.
import crc
import ./bloom { Filter }

must not panic

const header_size = 41
const checksum_size = 8

// The bytes that a message has besides its table.
pub const overhead = header_size + checksum_size

pub type NodeId = u32
pub type Round = u32

// Both times are to be compared with the node's own clock. They already allow for its error.
pub data Terms {
  round: Round,
  spare_from: Moment,  // A piece that was stored at this time or later stays.
  expires: Moment,     // Nothing is discarded at this time or later.
}

pub data KeepList { node: NodeId, terms: Terms, filter: Filter }

pub fn encode(list: KeepList) -> List<u8> {
  claim result.size == overhead + list.filter.bits.size
  claim decode(result) == list

  var bytes = List<u8>()
  bytes.put_le32(u32(list.filter.bits.size))
  bytes.put_le32(list.node)
  bytes.put_le32(list.terms.round)
  bytes.put_le_i64(list.terms.spare_from.micros())
  bytes.put_le_i64(list.terms.expires.micros())
  bytes.put_le64(list.filter.seed)
  bytes.push(u8(list.filter.probes))
  bytes.put_le32(list.filter.coverage)
  bytes.extend(list.filter.bits)
  bytes.put_le64(crc.crc64(0, bytes))
  bytes
}

// Returns none if the message is damaged.
pub fn decode(bytes: [u8]) -> KeepList? {
  claim if result is not none { is_intact(bytes) }

  if not is_intact(bytes) { return none }
  terms = Terms {
    round: bytes.load_le32(8),
    spare_from: try Moment.checked_from_micros(Int.wrap(bytes.load_le64(12))),
    expires: try Moment.checked_from_micros(Int.wrap(bytes.load_le64(20))),
  }

  filter = Filter {
    seed: bytes.load_le64(28),
    probes: try bloom.Probes.of(bytes[36]),
    coverage: bytes.load_le32(37),
    bits: copy bytes[header_size..bytes.size - checksum_size],
  }

  KeepList { node: bytes.load_le32(4), terms, filter }
}

fn is_intact(bytes: [u8]) -> Bool {
  if bytes.size <= overhead or bytes.size != overhead + Int(bytes.load_le32(0)) { return false }
  end = bytes.size - checksum_size
  bytes.load_le64(end) == crc.crc64(0, bytes[..end])
}

// A good message is refused once any one of its bytes is changed.
pub proof fn changed_byte_is_refused(good: [u8], damaged: [u8], at: Size) {
  require decode(good) is not none, damaged.size == good.size, at < good.size
  require damaged[at] != good[at], every i in 0..good.size { i == at or damaged[i] == good[i] }
  claim decode(damaged) is none

  end = good.size - checksum_size
  if at < end { crc.crc64_shows_change(0, good[..end], at, damaged[at]) }
}

// A good message is refused once it's cut short, or has more bytes after it.
pub proof fn changed_size_is_refused(short: [u8], long: [u8]) {
  require short.size < long.size, long[..short.size] == short
  claim decode(short) is none or decode(long) is none
}
