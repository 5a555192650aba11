type SmallSlot = u32 where it < 6
type SmallQueue = u32 where it < 2
type Step = send_to_back(SmallQueue, SmallSlot) | remove(SmallSlot)

test "queues agree with plain lists" (steps: List<Step>) {
  var queues = Queues.new(6, 2), model = List.filled(2, List<Slot>())
  for step in steps {
    match step {
      :send_to_back(queue, slot) => {
        if withdraw(edit model, slot) { queues.remove(slot) }
        queues.push_back(queue, slot)
        model[queue].push(slot)
      }
      :remove(slot) => if withdraw(edit model, slot) { queues.remove(slot) }
    }
  }

  for queue, slots in model {
    for slot in slots {
      expect queues.front(u32(queue)) == slot
      queues.remove(slot)
    }

    expect queues.front(u32(queue)) is none
  }
}

// Returns whether any list had the slot.
fn withdraw(edit model: List<List<Slot>>, slot: Slot) -> Bool {
  was_queued = model.any(slots => slots.has(slot))
  for edit slots in model { slots.retain(other => other != slot) }
  was_queued
}
