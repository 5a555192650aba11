import ./age_tree { Use }
import ./config { Config }
import ./hashes { BucketHasher }
import ./packets { Connection, Ipv4 }

type SmallSlot = u32 where it < 6
type SmallQueue = u32 where it < 2
type Step = send_to_back(SmallQueue, SmallSlot) | remove(SmallSlot)

// Six slots, each with a connection that's ready to be queued.
fn expired_entries() -> Entries {
  config = Config {
    capacity: 3,
    first_subscriber: Ipv4(1),
    subscriber_count: 1,
    public_addresses: [Ipv4(2)],
  }

  var entries = Entries.new(config, 3, BucketHasher.new([7; 16]))
  for port in u16(2000)..2006 {
    connection = Connection {
      protocol: :udp,
      inside: Ipv4(1).at(port),
      public: Ipv4(2).at(port),
      remote: Ipv4(3).at(53),
    }

    entries.mark_queued(entries.insert(connection, Use { micros: 0, turn: port }))
  }

  entries
}

test "queues agree with plain lists" (steps: List<Step>) {
  var queues = Queues.new(:by_pool, 2, 6), entries = expired_entries()
  var model = List.filled(2, List<Slot>())
  for step in steps {
    slot = match step {
      :send_to_back(_, moved) | :remove(moved) => moved
    }

    if model.find_where(queued => queued.has(slot)) is some(queue) {
      model[queue].retain(other => other != slot)
      queues.remove(edit entries, u32(queue), slot)
    }

    if step is :send_to_back(queue, _) {
      queues.push_back(edit entries, queue, slot)
      model[queue].push(slot)
    }
  }

  for queue, queued in model {
    for slot in queued {
      expect queues.front(u32(queue)) == slot
      queues.remove(edit entries, u32(queue), slot)
    }

    expect queues.front(u32(queue)) is none
  }
}
