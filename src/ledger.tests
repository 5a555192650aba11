type Offset = u32 where it < 6
type Place = u32 where it < 3
type Step = add(Place, Offset) | remove(Offset)

test "a ledger agrees with plain lists" (steps: List<Step>) {
  var ledger = Ledger.new(3, 6), model = List.filled(3, List<u32>())
  for step in steps {
    offset = match step {
      :add(_, closed) | :remove(closed) => closed
    }

    ledger.remove(offset)
    for edit offsets in model { offsets.retain(other => other != offset) }
    if step is :add(place, _) {
      ledger.add(place, offset)
      model[place].push(offset)
    }

    for place, offsets in model {
      expect ledger.count_of(u32(place)) == offsets.size
      expect ledger.queues.front(u32(place)) == offsets.first()
    }
  }
}
