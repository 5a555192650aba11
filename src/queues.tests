import ./age_tree { Use }
import ./packets { Connection }

type SmallSlot = u32 where it < 6
type SmallQueue = u32 where it < 2
type Step = send_to_back(SmallQueue, SmallSlot) | remove(SmallSlot)

test "queues agree with plain lists" (steps: List<Step>, connection: Connection, turns: [Int; 6]) {
  entries = turns.map(turn => Entry.new(connection, Use { micros: 0, turn }))
  var queues = Queues.new(2, 6), model = List.filled(2, List<Slot>())
  for step in steps {
    slot = match step {
      :send_to_back(_, moved) | :remove(moved) => moved
    }

    if model.find_where(queued => queued.has(slot)) is some(queue) {
      model[queue].retain(other => other != slot)
      queues.remove(u32(queue), slot)
    }

    if step is :send_to_back(queue, _) {
      queues.push_back(queue, slot)
      model[queue].push(slot)
    }

    for queue, queued in model {
      expect queues.front(u32(queue)) == queued.first() and queues.back(u32(queue)) == queued.last()
      oldest = queues.oldest(u32(queue), entries, Int.max_value())
      expect oldest.map(found => turns[found]) == queued.map(other => turns[other]).min()
      if oldest is some(found) { expect queued.has(found) }
    }
  }

  for queue, queued in model {
    for slot in queued {
      expect queues.fronts[queue] == slot
      queues.remove(u32(queue), slot)
    }

    expect queues.fronts[queue] is none
  }
}

test "a slot moves to the back from anywhere in its queue" (moved: List<SmallSlot>) {
  var queues = Queues.new(1, 6), model = List.filled_by(6, slot => u32(slot))
  for slot in model { queues.push_back(0, slot) }
  for slot in moved {
    queues.move_to_back(0, slot)
    model.retain(other => other != slot)
    model.push(slot)
    expect queues.front(0) == model.first() and queues.back(0) == slot
  }
}
