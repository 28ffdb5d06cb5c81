// Carries the office's messages to the nodes, and mishandles some of them.
import random { Rng }
import ./message { NodeId }
import ./percent { Percent, happens }

pub data Delivery { to: NodeId, bytes: List<u8> }

type Fault = flipped_bit | cut_short | wrong_node | delayed | dropped

pub type Network { rng: Rng, faults: Percent, pub readonly delayed: List<Delivery> = [] }

pub fn Network.new(take rng: Rng, faults: Percent) -> Network { Network { rng, faults } }

// Takes a message for each node, or an empty one for none, and returns those that arrive now.
pub fn Network.carry(edit self, take messages: List<List<u8>>) -> List<Delivery> {
  // No fault turns one keep list into another: what arrives was sent, or else it can't be read.
  claim if every sent in old messages { sent.is_empty() or message.decode(sent) is not none } {
    every delivery in result {
      (old messages).has(delivery.bytes) or message.decode(delivery.bytes) is none
    }
  }

  claim every late in @delayed { (old @delayed).has(late) or (old messages).has(late.bytes) }

  node_count = messages.size
  var arrived = List<Delivery>()
  for node, bytes in take messages {
    if bytes.is_empty() { continue }
    spec good = bytes
    var delivery = Delivery { to: u32(node), bytes }
    match @next_fault() {
      none => {}
      some(:flipped_bit) => {
        at = @rng.below(8 * delivery.bytes.size)
        delivery.bytes[at / 8] ^= u8(1) << (at % 8)
        prove if message.decode(good) is not none { message.decode(delivery.bytes) is none } by {
          message.changed_byte_is_refused(good, delivery.bytes, at / 8)
        }
      }
      some(:cut_short) => {
        delivery.bytes.truncate(@rng.below(delivery.bytes.size))

        // What's left can't be read, since its header gives another size.
        proof message.changed_size_is_refused(delivery.bytes, good)
      }
      some(:wrong_node) if node_count == 1 => continue  // There's no other node to receive it.
      some(:wrong_node) => delivery.to = u32((node + 1) % node_count)
      some(:delayed) => {
        @delayed.push(delivery)
        continue
      }
      some(:dropped) => continue
    }

    arrived.push(delivery)
  }

  arrived
}

// Returns the messages that `carry` held back.
pub fn Network.take_delayed(edit self) -> List<Delivery> { replace(edit @delayed, []) }

fn Network.next_fault(edit self) -> Fault? {
  if happens(edit @rng, @faults) { @rng.choice(Fault.all) } else { none }
}
