// Which of one pool's free ports each subscriber has closed, in the order of the closes. A port
// goes by its offset from the first of the range, and a subscriber by their place among those who
// share their public address.
import ./queues { Queues }

const nobody = u32.max_value()

pub type Ledger { closers: List<u32>, counts: List<u32>, pub readonly queues: Queues }
  claim @closers.size == @queues.members.size and @counts.size <= nobody
  claim every offset, closer in @closers {
    if closer == nobody {
      @queues.members[offset] is none
    } else {
      @queues.members[offset] == closer
    }
  }
  claim every place, count in @counts { count == listed_for(@queues.members, place) }

pub fn Ledger.new(place_count: u32, offset_count: u32) -> Ledger {
  claim result.queues.members.size == offset_count
  claim every offset in 0..offset_count { result.queues.members[offset] is none }

  Ledger {
    closers: List.filled(offset_count, nobody),
    counts: List.filled(place_count, u32(0)),
    queues: Queues.new(place_count, offset_count),
  }
}

pub inline fn Ledger.count_of(self, place: u32) -> u32 {
  claim result == listed_for(@queues.members, place)

  @counts[place]
}

pub inline fn Ledger.prefetch(self, offset: u32) { @closers.prefetch(offset) }

pub fn Ledger.add(edit self, place: u32, offset: u32) {
  require @closers[offset] == nobody

  claim offset < old @queues.members.size
    and @queues.members == (old @queues.members).with_item_at(offset, place)
    and @queues.ranks == (old @queues.ranks).with_item_at(offset, old @queues.next_rank)

  @closers[offset] = place
  @counts[place] += 1
  @queues.push_back(place, offset)
}

// It does nothing if the port isn't listed.
pub fn Ledger.remove(edit self, offset: u32) {
  claim offset < old @queues.members.size
    and @queues.members == (old @queues.members).with_item_at(offset, none)
    and @queues.ranks == old @queues.ranks

  place = @closers[offset]
  if place == nobody { return }
  @closers[offset] = nobody
  @counts[place] -= 1
  @queues.remove(place, offset)
}

pub spec fn listed_for(members: [u32?], place: Int) -> Int {
  members.count(member => member is some(closer) and closer == place)
}
