// Which of one pool's free ports each household has closed, in the order that it closed them. A
// port goes by its place in the range, and a household by its place among those of its address.
import ./queues { Queues }

const nobody = u32.max_value()

pub type Ledger { closers: List<u32>, counts: List<u32>, pub readonly queues: Queues }
  claim @closers.size == @queues.members.size and @counts.size <= nobody
  claim every port, closer in @closers {
    if closer == nobody { @queues.members[port] is none } else { @queues.members[port] == closer }
  }
  claim every household, count in @counts { count == listed_for(@queues.members, household) }

pub fn Ledger.new(household_count: u32, port_count: u32) -> Ledger {
  claim result.queues.members.size == port_count
  claim every port in 0..port_count { result.queues.members[port] is none }

  Ledger {
    closers: List.filled(port_count, nobody),
    counts: List.filled(household_count, u32(0)),
    queues: Queues.new(household_count, port_count),
  }
}

pub inline fn Ledger.count_of(self, household: u32) -> u32 {
  claim result == listed_for(@queues.members, household)

  @counts[household]
}

pub inline fn Ledger.prefetch(self, port: u32) { @closers.prefetch(port) }

pub fn Ledger.add(edit self, household: u32, port: u32) {
  require @closers[port] == nobody

  claim port < old @queues.members.size
    and @queues.members == (old @queues.members).with_item_at(port, household)
    and @queues.ranks == (old @queues.ranks).with_item_at(port, old @queues.next_rank)

  @closers[port] = household
  @counts[household] += 1
  @queues.push_back(household, port)
}

// It does nothing if the port isn't listed.
pub fn Ledger.remove(edit self, port: u32) {
  claim port < old @queues.members.size
    and @queues.members == (old @queues.members).with_item_at(port, none)
    and @queues.ranks == old @queues.ranks

  household = @closers[port]
  if household == nobody { return }
  @closers[port] = nobody
  @counts[household] -= 1
  @queues.remove(household, port)
}

pub spec fn listed_for(members: [u32?], household: Int) -> Int {
  members.count(member => member is some(closer) and closer == household)
}
