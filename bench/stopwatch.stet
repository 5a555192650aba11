// Finds the slowest event of a story. A story always makes the same calls, so it's played several
// times, and each event counts at its quickest. A busy machine seldom delays the same one twice.
import conntable { Config, Event, Outcome, Table }
import ./provider { secret }
import ./tally { Tally }

const limit = 1ms
const least_plays = 2
const most_plays = 10

pub type Stopwatch {
  pub readonly table: Table,
  quickest: List<Duration>,
  position: Size = 0,
  tally: Tally = Tally {},
}

pub fn Stopwatch.apply(edit self, event: Event) -> ignorable Outcome {
  start = Clock.monotonic()
  outcome = @table.apply(event)
  time = Clock.monotonic() - start

  if @position == @quickest.size { @quickest.push(time) }
  @quickest[@position] = min(@quickest[@position], time)
  @position += 1
  @tally.add(outcome)
  outcome
}

// Prints the story's outcomes, logs the slowest event's time, and says if that's within the limit.
pub fn has_no_stall(label: Str, config: Config, story: fn(edit Stopwatch)) -> Bool {
  var quickest = List<Duration>()
  for play in 1..=most_plays {
    var watch = Stopwatch { table: Table.new(config, secret), quickest }
    story(edit watch)
    if play == 1 { Console.print("{label}: {watch.tally}") }
    quickest = take watch.quickest
    if play >= least_plays and quickest.all(time => time <= limit) { break }
  }

  slowest = quickest.find_max_by(time => time) else panic("a story has events")
  Log.line("{label}: event {slowest} of {quickest.size} took {quickest[slowest].micros()} µs")
  quickest[slowest] <= limit
}
