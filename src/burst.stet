// Guesses the slots of a burst of events before any is applied, so that their entries can be
// prefetched. An earlier event of the burst may make a guess wrong, so each has to be checked.
import ./entries { Entries }
import ./packets { Event }

pub const burst_size = 256

// How many events ahead to prefetch an entry.
pub const lookahead = 32

pub type Burst {
  pub readonly guesses: [Int; burst_size + lookahead] = [0; burst_size + lookahead],

  // The positions of the inward events, and of the others, whose hashes are in the same order.
  inward: [u8; burst_size] = [0; burst_size],
  others: [u8; burst_size] = [0; burst_size],
  hashes: [u64; burst_size] = [0; burst_size],
}

pub fn Burst.new() -> Burst { Burst {} }

pub fn Burst.guess(edit self, entries: Entries, events: [Event]) {
  require events.size <= burst_size

  // An event's direction is hard to predict, so they're sorted once, with no branch.
  var other_count = 0
  for at, event in events {
    @others[other_count] = u8(at)
    @inward[at - other_count] = u8(at)
    other_count += Int(event is not :inward(_))
  }

  for n in 0..other_count {
    if events[@others[n]] is :outward(packet) | :close(packet) {
      @hashes[n] = entries.outward_hash(packet)
      entries.outward.prefetch(@hashes[n])
    }
  }

  // This gives those buckets time to arrive.
  for n in 0..events.size - other_count {
    at = @inward[n]
    if events[at] is :inward(packet) { @guesses[at] = entries.guess_inward(packet) }
  }

  for n in 0..other_count { @guesses[@others[n]] = entries.outward.guess(@hashes[n]) }
  @guesses[events.size..events.size + lookahead].fill(0)
}
