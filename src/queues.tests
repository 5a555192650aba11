type SmallSlot = u32 where it < 6
type SmallQueue = u32 where it < 2
type Step = send_to_back(SmallQueue, SmallSlot) | remove(SmallSlot)

type Slots { stored: List<Link> }

Slots is Linked {
  spec fn has_links(self, slot: Int) -> Bool { 0 <= slot < @stored.size }
  spec fn links(self, _chain: Chain) -> [Link] { @stored }

  spec fn is_relinked(self, before: Slots, _chain: Chain) -> Bool {
    @stored.size == before.stored.size
  }

  fn link(self, _chain: Chain, slot: Slot) -> Link { @stored[slot] }
  fn set_link(edit self, _chain: Chain, slot: Slot, link: Link) { @stored[slot] = link }
}

test "queues agree with plain lists" (steps: List<Step>) {
  var queues = Queues.new(:by_pool, 2, 6), slots = Slots { stored: List.filled(6, Link {}) }
  var model = List.filled(2, List<Slot>())
  for step in steps {
    slot = match step {
      :send_to_back(_, moved) | :remove(moved) => moved
    }

    if model.find_where(queued => queued.has(slot)) is some(queue) {
      model[queue].retain(other => other != slot)
      queues.remove(edit slots, u32(queue), slot)
    }

    if step is :send_to_back(queue, _) {
      queues.push_back(edit slots, queue, slot)
      model[queue].push(slot)
    }
  }

  for queue, queued in model {
    for slot in queued {
      expect queues.front(u32(queue)) == slot
      queues.remove(edit slots, u32(queue), slot)
    }

    expect queues.front(u32(queue)) is none
  }
}
