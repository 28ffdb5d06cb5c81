import ./helpers { FewNodes }

test "a sound network delivers each message to its node" {
  var network = Network(random.new(1), 0)
  expect network.carry([[1], [], [2, 3]])
    == [Delivery { to: 0, bytes: [1] }, Delivery { to: 2, bytes: [2, 3] }]
  expect network.take_delayed().is_empty()
}

test "a wholly faulty network has every kind of fault, and delivers nothing properly" {
  var network = Network(random.new(1), 100)
  var seen = Set<Fault>()
  for _ in 0..100 {
    arrived = network.carry([[0, 0], []])
    seen.add(match (arrived[..], network.take_delayed()[..]) {
      ([], []) => :dropped
      ([], [late]) if late == Delivery { to: 0, bytes: [0, 0] } => :delayed
      ([one], []) if one == Delivery { to: 1, bytes: [0, 0] } => :wrong_node
      ([one], []) if one.bytes.size < 2 => :cut_short
      ([one], []) if one.bytes.load_le16(0).count_ones() == 1 => :flipped_bit
      else => panic("that isn't one of the faults")
    })
  }

  expect seen == Set.of(Fault.all)
}

test "about the stated share of messages is mishandled" {
  (percent, low, high) = each((0, 0, 0), (30, 540, 660), (100, 2000, 2000))
  var network = Network(random.new(1), percent)
  sent: List<List<u8>> = List.filled_by(2000, node => copy u32(node).le_bytes())
  sound = network.carry(sent).count(delivery => delivery.bytes == sent[delivery.to])
  expect low <= sent.size - sound <= high
}

test "no fault leaves a message sound, however many nodes there are" (nodes: FewNodes, seed: u64) {
  var network = Network(random.new(seed), 100)
  sent: List<List<u8>> = List.filled_by(nodes, node => copy u32(node).le_bytes())
  for _ in 0..20 {
    for delivery in network.carry(sent) { expect delivery.bytes != sent[delivery.to] }
  }
}
