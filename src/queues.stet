// A fixed number of queues over one set of slots, each of which is in at most one queue. Every
// operation takes constant time.
//
// A queue is a doubly linked ring, whose links are kept with the slots.
import ./entries { Entries }
import ./entry { Chain, Link }
import ./hash_index { Slot }

// It rises from a queue's front to its back, which shows that the queue is a single ring.
spec data Rank { value: Int = 0 }

pub type Queues {
  pub readonly chain: Chain,
  pub readonly fronts: List<Slot?>,

  // The queue that each slot is in.
  pub readonly members: ProofOnly<List<u32?>>,
  ranks: ProofOnly<List<Rank>>,
}
  claim @ranks.size == @members.size
  claim every queue in 0..@fronts.size {
    if @fronts[queue] is some(front) {
      front < @members.size and @members[front] is some(own) and own == queue
    }
  }
  claim every slot in 0..@members.size {
    if @members[slot] is some(queue) { queue < @fronts.size and @fronts[queue] is not none }
  }

pub fn Queues.new(chain: Chain, queue_count: Size, _slot_count: u32) -> Queues {
  claim result.chain == chain and result.members.size == _slot_count
  claim every slot in 0.._slot_count { result.members[slot] is none }

  Queues {
    chain,
    fronts: List<Slot?>.filled(queue_count, none),
    members: proof_only(List<u32?>.filled(_slot_count, none)),
    ranks: proof_only(range_list(0, _slot_count).map(_ => Rank {})),
  }
}

pub fn Queues.front(self, queue: u32) -> Slot? { @fronts[queue] }

internal fn Queues.push_back(edit self, edit entries: Entries, queue: u32, slot: Slot) {
  proved require @are_rings(entries.links(@chain))
    and slot < @members.size
    and @members[slot] is none
  proved require every other in 0..@members.size {
    if other == slot or @members[other] is not none { entries.has_links(other) }
  }

  claim @members == (old @members).with_item_at(slot, queue)
  claim entries.is_relinked(old entries, @chain)
  claim @are_rings(entries.links(@chain))

  front = @fronts[queue] else slot
  back = if front == slot { slot } else { entries.link(@chain, front).previous }
  join(edit entries, @chain, back, slot)
  join(edit entries, @chain, slot, front)
  @fronts[queue] = front
  @members = proof_only(@members.with_item_at(slot, queue))
  @ranks = proof_only(@ranks.with_item_at(slot, Rank { value: max(0, @ranks[back].value + 1) }))
}

internal fn Queues.remove(edit self, edit entries: Entries, queue: u32, slot: Slot) {
  proved require @are_rings(entries.links(@chain))
    and slot < @members.size
    and @members[slot] == queue
  proved require every other in 0..@members.size {
    if @members[other] is not none { entries.has_links(other) }
  }

  claim @members == (old @members).with_item_at(slot, none)
  claim entries.is_relinked(old entries, @chain)
  claim @are_rings(entries.links(@chain))

  Link { previous, next } = entries.link(@chain, slot)
  proof if @fronts[queue] == slot and next == slot {
    prove every other in 0..@members.size { other == slot or @members[other] != queue } by {
      is_alone(self, entries.links(@chain), queue, slot, other)
    }
  }

  join(edit entries, @chain, previous, next)
  if @fronts[queue] == slot {
    @fronts[queue] = if next == slot { none } else { next }
  }

  @members = proof_only(@members.with_item_at(slot, none))
}

fn join(edit entries: Entries, chain: Chain, previous: Slot, next: Slot) {
  spec before = (old entries).links(chain)

  proved require entries.has_links(previous) and entries.has_links(next)
  proved require previous < before.size and next < before.size

  claim entries.is_relinked(old entries, chain) and entries.links(chain).size == before.size
  claim every slot in 0..before.size {
    link = entries.links(chain)[slot]
    link.next == (if slot == previous { next } else { before[slot].next })
      and link.previous == (if slot == next { previous } else { before[slot].previous })
  }

  entries.set_link(chain, previous, Link { ..entries.link(chain, previous), next })
  entries.set_link(chain, next, Link { ..entries.link(chain, next), previous })
}

// Whether these links join the slots of each queue into one ring.
pub spec fn Queues.are_rings(self, links: [Link]) -> Bool {
  opaque

  links.size == @members.size and every slot in 0..links.size {
    if @members[slot] is some(queue) {
      Link { previous, next } = links[slot]
      previous < links.size
        and @members[previous] == queue
        and links[previous].next == slot
        and next < links.size
        and @members[next] == queue
        and links[next].previous == slot
        and @ranks[slot].value >= 0
        and (@fronts[queue] == u32(slot) or @ranks[previous].value < @ranks[slot].value)
    }
  }
}

// A front that's linked to itself is the only slot in its queue.
proof fn is_alone(queues: Queues, links: [Link], queue: u32, front: Slot, other: Int) {
  require queues.are_rings(links), links.size == queues.members.size, 0 <= other < links.size
  require queue < queues.fronts.size
    and queues.fronts[queue] == front
    and links[front].next == front
  decreases max(0, queues.ranks[other].value)

  claim other == front or queues.members[other] != queue

  if other != front and queues.members[other] == queue {
    is_alone(queues, links, queue, front, links[other].previous)
  }
}
