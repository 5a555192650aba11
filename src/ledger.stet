// Which of one pool's free ports each household has closed, in the order that it closed them. A
// port goes by its place in the range, and a household by its place among those of its address.
import ./queues { Queues }

const nobody = u32.max_value()

pub type Ledger { closers: List<u32>, counts: List<u32>, pub readonly queues: Queues }

pub fn Ledger.new(household_count: Size, port_count: u32) -> Ledger {
  Ledger {
    closers: List.filled(port_count, nobody),
    counts: List.filled(household_count, u32(0)),
    queues: Queues.new(household_count, port_count),
  }
}

pub inline fn Ledger.count_of(self, household: u32) -> u32 { @counts[household] }

pub inline fn Ledger.prefetch(self, port: u32) { @closers.prefetch(port) }

pub fn Ledger.add(edit self, household: u32, port: u32) {
  require @closers[port] == nobody

  @closers[port] = household
  @counts[household] += 1
  @queues.push_back(household, port)
}

// It does nothing if the port isn't listed.
pub fn Ledger.remove(edit self, port: u32) {
  household = @closers[port]
  if household == nobody { return }
  @closers[port] = nobody
  @counts[household] -= 1
  @queues.remove(household, port)
}
