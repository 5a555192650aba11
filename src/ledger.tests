type SmallPort = u32 where it < 6
type Household = u32 where it < 3
type Step = add(Household, SmallPort) | remove(SmallPort)

test "a ledger agrees with plain lists" (steps: List<Step>) {
  var ledger = Ledger.new(3, 6), model = List.filled(3, List<u32>())
  for step in steps {
    port = match step {
      :add(_, closed) | :remove(closed) => closed
    }

    ledger.remove(port)
    for edit ports in model { ports.retain(other => other != port) }
    if step is :add(household, _) {
      ledger.add(household, port)
      model[household].push(port)
    }

    for household, ports in model {
      expect ledger.count_of(u32(household)) == ports.size
      expect ledger.queues.front(u32(household)) == ports.first()
    }
  }
}
