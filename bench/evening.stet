// Times a provider's busy evening, event by event and in batches. It prints a checksum of the
// outcomes too, which no tuning should change.
import conntable { Config, Event, Table }
import random
import system { Setting }
import ./evening_load { Load, evening_provider }
import ./provider { secret }
import ./tally { Tally }

fn one_by_one(edit table: Table, events: [Event]) -> Tally {
  var tally = Tally {}
  for event in events { tally.add(table.apply(event)) }
  tally
}

fn in_batches(edit table: Table, events: [Event]) -> Tally {
  var tally = Tally {}, rng = random.new(2), start = 0
  while start < events.size {
    batch = events[start..].first_items(rng.between(32, 256))
    table.apply_all(batch, (_, outcome) => tally.add(outcome))
    start += batch.size
  }

  tally
}

// Plays the evening on a new table in each round, and prints the median time.
fn measure(label: Str, load: Load, rounds: Int, play: fn(edit Table, [Event]) -> Tally) {
  var times = List<Duration>()
  for round in 0..rounds {
    var table = Table.new(load.config, secret)
    _ = play(edit table, load.warm_up)
    at_first = table.stored_count()
    start = Clock.monotonic()
    tally = play(edit table, load.evening)
    times.push(Clock.monotonic() - start)
    if round == 0 {
      Console.print("{tally}, from {at_first} stored to {table.stored_count()}")
    }
  }

  each_ns = times.sorted().map(time => F64(time.micros()) * 1000.0 / F64(load.evening.size))
  Console.print(
    "{label}: {each_ns[rounds / 2].to_fixed(1)} ns an event, at best {each_ns[0].to_fixed(1)}"
  )
}

type Amount = Int where it >= 1

fn minutes_and_rounds(args: [Setting]) -> (Amount, Amount)? {
  match args {
    [] => (30, 5)
    [minutes, rounds] => (try Amount.of(try minutes.to_int()), try Amount.of(try rounds.to_int()))
    else => none
  }
}

fn main() -> u8 {
  args = Env.args()
  one_port_per_socket = args is ["--one-port-per-socket", ..]
  others = args[Int(one_port_per_socket)..]
  ports_rest = others is ["--port-rest", ..]
  (minutes, rounds) = minutes_and_rounds(others[Int(ports_rest)..]) else {
    Log.line("usage: evening [--one-port-per-socket] [--port-rest] [MINUTES ROUNDS]")
    return 2
  }

  config = Config {
    ..evening_provider(),
    one_port_per_socket,
    port_rest: if ports_rest { 2m } else { none },
  }

  load = Load.new(config, 1m * minutes)
  Console.print("{load.evening.size} events")
  measure("apply", load, rounds, one_by_one)
  measure("apply_all", load, rounds, in_batches)
  0
}
