// Finds the slowest event of a story. A story always makes the same calls, so it's played several
// times, and each event counts at its quickest. A busy machine seldom delays the same one twice.
import conntable { Config, Event, Outcome, Table }

const limit = 1ms
const least_plays = 3
const most_plays = 10

pub type Stopwatch { pub readonly table: Table, quickest: List<Duration>, position: Size = 0 }

pub fn Stopwatch.apply(edit self, event: Event) -> ignorable Outcome {
  start = Clock.monotonic()
  outcome = @table.apply(event)
  time = Clock.monotonic() - start

  if @position == @quickest.size { @quickest.push(time) }
  @quickest[@position] = min(@quickest[@position], time)
  @position += 1
  outcome
}

// Prints the slowest event's time, and returns whether that's within the limit.
pub fn has_no_stall(label: Str, config: Config, story: fn(edit Stopwatch)) -> Bool {
  var quickest = List<Duration>()
  for play in 1..=most_plays {
    var watch = Stopwatch { table: Table.new(config, [u8(7); 16]), quickest }
    story(edit watch)
    quickest = take watch.quickest
    if play >= least_plays and quickest.all(time => time <= limit) { break }
  }

  slowest = quickest.find_max_by(time => time) else panic("a story has events")
  Console.print("{label}: event {slowest} of {quickest.size} took {quickest[slowest].micros()} µs")
  quickest[slowest] <= limit
}
