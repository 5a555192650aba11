// How `apply_all` applies and reports each event.
part of table

// Does what `apply` does, given a guess at the slot of the event's packet.
inline fn Table.apply_at(edit self, event: Event, guess: Int) -> Outcome {
  claim @now >= old @now
  claim (old self).snapshot().allows(event, result, @snapshot())

  match event {
    :inward(packet) => :translated(
      @translate_inward_at(packet, guess, is_perfect_home: false) catch why { return :refused(why) }
    )
    :outward(packet) =>
      :translated(@translate_outward_at(packet, guess) catch why { return :refused(why) })
    :close(_) | :tick(_, _) => @apply(event)
  }
}

// A claim can't name the calls of a closure, so they go through here.
inline fn send_report(
  report: fn(Size, Outcome),
  position: Size,
  outcome: Outcome,
  _before: ProofOnly<Snapshot>,
  _after: ProofOnly<Snapshot>,
) {
  report(position, outcome)
}

// Whether the table is as the last reported event left it.
spec fn is_as_reported(table: Snapshot, at_first: Snapshot) -> Bool {
  if send_report.calls.size == 0 {
    table == at_first
  } else {
    last send_report(_, _, _, _, after) returned _ and after == table
  }
}

// `apply_all`'s claims are only proved where something calls it, and they stop at `send_report`.
// These go on to the caller's closure, which gets each event's outcome, once and in order.
internal fn replay(edit table: Table, events: [Event]) {
  claim receive.calls.size == events.size
  claim before receive(position, outcome) {
    position == receive.calls.size and last Table.apply_at returned applied and applied == outcome
  }

  claim never allocates

  table.apply_all(events, (position, outcome) => receive(position, outcome))
}

fn receive(_position: Size, _outcome: Outcome) {}
