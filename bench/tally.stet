// Sums up a run's outcomes, which no tuning should change.
import conntable { Endpoint, Outcome }

pub data Tally { checksum: u64 = 0, at_limit: Int = 0, closed: Int = 0, swept: Int = 0 }

pub fn Tally.add(edit self, outcome: Outcome) {
  summary = match outcome {
    :translated(packet) => bits_of(packet.source) + 2 * bits_of(packet.destination)
    :refused(why) => {
      @at_limit += Int(why == :subscriber_at_limit)
      u64(Int(why))
    }
    :closed(connection) => {
      @closed += 1
      bits_of(connection.public)
    }
    :swept(count) => {
      @swept += count
      u64(count)
    }
  }

  @checksum = @checksum *% 5 +% summary
}

fn bits_of(endpoint: Endpoint) -> u64 { u64(u32(endpoint.address)) + u64(endpoint.port) }
