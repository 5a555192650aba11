// A fixed number of queues over one set of slots, each of which is in at most one queue. Every
// operation takes constant time.
//
// A queue is a doubly linked ring, whose links are kept with the slots.
import ./hash_index { Slot }

pub data Link { previous: Slot = 0, next: Slot = 0 }

// A slot has two links, so it can be in two sets of queues at once.
pub type Chain = by_pool | by_subscriber

pub trait Linked {
  link(self, chain: Chain, slot: Slot) -> Link
  set_link(edit self, chain: Chain, slot: Slot, link: Link)
}

pub type Queues { chain: Chain, fronts: List<Slot?> }

pub fn Queues.new(chain: Chain, queue_count: Size) -> Queues {
  Queues { chain, fronts: List<Slot?>.filled(queue_count, none) }
}

pub fn Queues.front(self, queue: u32) -> Slot? { @fronts[queue] }

// The slot mustn't be in any of these queues.
pub fn Queues.push_back<T: Linked>(edit self, edit slots: T, queue: u32, slot: Slot) {
  front = @fronts[queue] else slot
  back = if front == slot { slot } else { slots.link(@chain, front).previous }
  @join(edit slots, back, slot)
  @join(edit slots, slot, front)
  @fronts[queue] = front
}

// The slot has to be in this queue.
pub fn Queues.remove<T: Linked>(edit self, edit slots: T, queue: u32, slot: Slot) {
  Link { previous, next } = slots.link(@chain, slot)
  @join(edit slots, previous, next)
  if @fronts[queue] == slot {
    @fronts[queue] = if next == slot { none } else { next }
  }
}

fn Queues.join<T: Linked>(self, edit slots: T, previous: Slot, next: Slot) {
  slots.set_link(@chain, previous, Link { ..slots.link(@chain, previous), next })
  slots.set_link(@chain, next, Link { ..slots.link(@chain, next), previous })
}
