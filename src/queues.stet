// A fixed number of queues over one set of slots, each of which is in at most one queue. Every
// operation takes constant time.
//
// A queue is a doubly linked ring through a head node of its own, so linking needs no branches.
import ./hash_index { Slot }

type Node { previous: u32, next: u32 }

// The slots' nodes come first, and then the queues' heads.
pub type Queues { nodes: List<Node>, slot_count: u32 }

pub fn Queues.new(slot_count: u32, queue_count: u32) -> Queues {
  nodes = List.filled_by(slot_count + queue_count, at => Node { previous: u32(at), next: u32(at) })
  Queues { nodes, slot_count }
}

pub fn Queues.front(self, queue: u32) -> Slot? {
  next = @nodes[@slot_count + queue].next
  if next < @slot_count { next } else { none }
}

// The slot mustn't be in any queue.
pub fn Queues.push_back(edit self, queue: u32, slot: Slot) {
  head = @slot_count + queue
  back = @nodes[head].previous
  @nodes[slot] = Node { previous: back, next: head }
  @nodes[back].next = slot
  @nodes[head].previous = slot
}

// The slot has to be in a queue.
pub fn Queues.remove(edit self, slot: Slot) {
  Node { previous, next } = @nodes[slot]
  @nodes[previous].next = next
  @nodes[next].previous = previous
}
