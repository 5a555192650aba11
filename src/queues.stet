// A fixed number of queues over one set of slots, each of which is in at most one queue. Adding or
// removing a slot takes constant time.
//
// A queue is a doubly linked ring.
import ./entry { Entry }
import ./hash_index { Slot }

data Link { previous: Slot = 0, next: Slot = 0 }

// How many pushes came before a slot's. It rises from a queue's front to its back, which shows that
// the queue is a single ring.
pub spec data Rank { value: Int = 0 }

pub type Queues {
  fronts: List<Slot?>,
  links: List<Link>,

  // The queue that each slot is in.
  pub readonly members: ProofOnly<List<u32?>>,
  pub readonly ranks: ProofOnly<List<Rank>>,
  pub readonly next_rank: ProofOnly<Rank> = proof_only(Rank {}),
}
  claim @links.size == @members.size and @ranks.size == @members.size and @links.size < 1 << 32
  claim @next_rank.value >= 0
  claim every queue in 0..@fronts.size {
    if @fronts[queue] is some(front) {
      front < @members.size and @members[front] is some(own) and own == queue
    }
  }
  claim every slot in 0..@members.size {
    if @members[slot] is some(queue) { queue < @fronts.size and @fronts[queue] is not none }
  }
  // The links join the slots of each queue into one ring.
  claim every slot in 0..@members.size {
    if @members[slot] is some(queue) {
      Link { previous, next } = @links[slot]
      previous < @links.size
        and @members[previous] == queue
        and @links[previous].next == slot
        and next < @links.size
        and @members[next] == queue
        and @links[next].previous == slot
        and 0 <= @ranks[slot].value < @next_rank.value
        and (@fronts[queue] == u32(slot) or @ranks[previous].value < @ranks[slot].value)
    }
  }

pub fn Queues.new(queue_count: Size, slot_count: u32) -> Queues {
  claim result.members.size == slot_count and result.next_rank.value == 0
  claim every slot in 0..slot_count { result.members[slot] is none }

  Queues {
    fronts: List<Slot?>.filled(queue_count, none),
    links: List.filled(slot_count, Link {}),
    members: proof_only(List<u32?>.filled(slot_count, none)),
    ranks: proof_only(range_list(0, slot_count).map(_ => Rank {})),
  }
}

pub fn Queues.prefetch(self, slot: Slot) { @links.prefetch(slot) }

// Returns the slot that has been in a queue for longest.
pub inline fn Queues.front(self, queue: u32) -> Slot? {
  claim if result is some(front) { front < @members.size and @members[front] == queue }
  claim every slot in 0..@members.size {
    if @members[slot] == queue {
      result is some(front) and @ranks[front].value <= @ranks[slot].value
    }
  } by {
    front_is_first(self, queue, slot)
  }

  @fronts[queue]
}

// Returns the slot that joined a queue last.
pub inline fn Queues.back(self, queue: u32) -> Slot? {
  claim if result is some(back) { back < @members.size and @members[back] == queue }
  claim every slot in 0..@members.size {
    if @members[slot] == queue {
      result is some(back) and @ranks[slot].value <= @ranks[back].value
    }
  } by {
    back_is_last(self, queue, slot)
  }

  @links[try @fronts[queue]].previous
}

// Returns the slot whose entry has been idle for longest. It stops at the first one that was used
// after the turn `ordered_after`, so no slot behind that may have been idle for longer.
pub fn Queues.oldest(self, queue: u32, entries: [Entry], ordered_after: Int) -> Slot? {
  require entries.size == @links.size

  claim if result is some(oldest) { oldest < @members.size and @members[oldest] == queue }
  claim every slot in 0..@members.size {
    if @members[slot] == queue and @is_ordered_after(queue, entries, ordered_after) {
      result is some(oldest) and entries[oldest].last_use.turn <= entries[slot].last_use.turn
    }
  }

  front = try @fronts[queue]
  var oldest = front, at = front
  spec var seen = SpecSet<Int>().with_key(front)
  while entries[at].last_use.turn <= ordered_after and @links[at].next != front {
    invariant at < @members.size and @members[at] == queue
    invariant every slot in 0..@members.size {
      if seen.has(slot) {
        entries[oldest].last_use.turn <= entries[slot].last_use.turn
          and (slot == at or seen.has(@links[slot].next))
      }
    }

    decreases @next_rank.value - @ranks[at].value

    at = @links[at].next
    if entries[at].last_use.turn < entries[oldest].last_use.turn { oldest = at }
    spec seen = seen.with_key(at)
  }

  prove every slot in 0..@members.size {
    @members[slot] != queue
      or seen.has(slot)
      or (@links[at].next != front and @ranks[at].value < @ranks[slot].value)
  } by {
    is_reached(self, queue, seen, at, slot)
  }

  oldest
}

internal fn Queues.push_back(edit self, queue: u32, slot: Slot) {
  proved require slot < @members.size and @members[slot] is none

  claim @members == (old @members).with_item_at(slot, queue)
  claim @ranks == (old @ranks).with_item_at(slot, old @next_rank)
  claim @next_rank.value == old @next_rank.value + 1

  front = @fronts[queue] else slot
  back = if front == slot { slot } else { @links[front].previous }
  @links[slot] = Link { previous: back, next: front }
  @links[back].next = slot
  @links[front].previous = slot
  @fronts[queue] = front
  @members = proof_only(@members.with_item_at(slot, queue))
  @ranks = proof_only(@ranks.with_item_at(slot, @next_rank))
  @next_rank = proof_only(Rank { value: @next_rank.value + 1 })
}

internal fn Queues.remove(edit self, queue: u32, slot: Slot) {
  proved require slot < @members.size and @members[slot] == queue

  claim @members == (old @members).with_item_at(slot, none)

  Link { previous, next } = @links[slot]
  proof if @fronts[queue] == slot and next == slot {
    prove every other in 0..@members.size { other == slot or @members[other] != queue } by {
      is_reached(self, queue, SpecSet<Int>().with_key(slot), slot, other)
    }
  }

  @links[previous].next = next
  @links[next].previous = previous
  if @fronts[queue] == slot {
    @fronts[queue] = if next == slot { none } else { next }
  }

  @members = proof_only(@members.with_item_at(slot, none))
}

internal inline fn Queues.move_to_back(edit self, queue: u32, slot: Slot) {
  proved require slot < @members.size and @members[slot] == queue

  claim @members == old @members and @ranks == (old @ranks).with_item_at(slot, old @next_rank)
  claim @next_rank.value == old @next_rank.value + 1

  @remove(queue, slot)
  @push_back(queue, slot)
}

proof fn front_is_first(queues: Queues, queue: u32, slot: Int) {
  require 0 <= slot < queues.members.size

  decreases max(0, queues.ranks[slot].value)

  claim if queues.members[slot] == queue {
    queues.fronts[queue] is some(front) and queues.ranks[front].value <= queues.ranks[slot].value
  }

  if queues.members[slot] == queue and queues.fronts[queue] != u32(slot) {
    front_is_first(queues, queue, queues.links[slot].previous)
  }
}

proof fn back_is_last(queues: Queues, queue: u32, slot: Int) {
  require 0 <= slot < queues.members.size

  decreases max(0, queues.next_rank.value - queues.ranks[slot].value)

  claim if queues.members[slot] == queue {
    queues.fronts[queue] is some(front)
      and queues.ranks[slot].value <= queues.ranks[queues.links[front].previous].value
  }

  if queues.members[slot] == queue and queues.fronts[queue] != queues.links[slot].next {
    back_is_last(queues, queue, queues.links[slot].next)
  }
}

// Whether no entry that was used after this turn has one behind it that has been idle for longer.
pub spec fn Queues.is_ordered_after(self, queue: u32, entries: [Entry], turn: Int) -> Bool {
  entries.size == @members.size and every slot in 0..@members.size {
    every behind in 0..@members.size {
      if @members[slot] == queue
          and @members[behind] == queue
          and @ranks[slot].value < @ranks[behind].value
          and turn < entries[slot].last_use.turn {
        entries[slot].last_use.turn <= entries[behind].last_use.turn
      }
    }
  }
}

// Following the links from a queue's front to `last` reaches all of its slots but those behind
// that.
proof fn is_reached(queues: Queues, queue: u32, reached: SpecSet<Int>, last: Int, slot: Int) {
  require 0 <= slot < queues.members.size, 0 <= last < queues.members.size
  require queue < queues.fronts.size and queues.fronts[queue] is some(front) and reached.has(front)
  require every other in 0..queues.members.size {
    if reached.has(other) and other != last { reached.has(queues.links[other].next) }
  }

  decreases max(0, queues.ranks[slot].value)

  claim queues.members[slot] != queue
    or reached.has(slot)
    or (not reached.has(queues.links[last].next)
      and queues.ranks[last].value < queues.ranks[slot].value)

  if queues.members[slot] == queue and queues.fronts[queue] != u32(slot) {
    is_reached(queues, queue, reached, last, queues.links[slot].previous)
  }
}
