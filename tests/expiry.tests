import conntable { Config, Event, PortRange, Protocol }
import ./helpers { packet_from, table_for, village }

test "a connection vanishes from both sides the moment it expires, with no sweep" {
  (protocol, timeout) = each((Protocol.tcp, 10s), (Protocol.udp, 4s))
  var table = table_for(village())
  packet = packet_from(0, 1, protocol)
  reply = table.translate_outward(packet).reply()

  table.advance_to(timeout - 1us)
  expect table.find_outward(packet) is not none and table.find_inward(reply) is not none

  table.advance_to(timeout)
  expect table.find_outward(packet) is none and table.find_inward(reply) is none
  expect table.translate_inward(reply) fails :no_connection
  expect table.close(packet) is none
}

test "an earlier time doesn't revive a connection" {
  var table = table_for(village())
  reply = table.translate_outward(packet_from(0, 1)).reply()
  table.advance_to(4s)
  table.advance_to(each(3s, 0s, -1s))
  expect table.translate_inward(reply) fails :no_connection
}

test "a packet in either direction keeps a connection alive" {
  var table = table_for(village())
  packet = packet_from(0, 1)
  reply = table.translate_outward(packet).reply()
  table.advance_to(3s)
  _ = if each(true, false) {
    table.translate_outward(packet)
  } else {
    table.translate_inward(reply)
  }

  table.advance_to(6s)
  expect table.find_inward(reply) is not none
  table.advance_to(7s)
  expect table.find_inward(reply) is none
}

test "a packet restarts the timeout to the microsecond, however soon it follows the last" {
  var table = table_for(Config { ..village(), udp_timeout: 5m })
  packet = packet_from(0, 1)
  reply = table.translate_outward(packet).reply()
  pause = each(1us, 999us, 5ms, 999ms)
  event = each(Event.outward(packet), Event.inward(reply))
  table.advance_to(pause)
  if each(true, false) {
    _ = table.apply(event)
  } else {
    table.apply_all([event], (_, _) => {})
  }

  table.advance_to(pause + 5m - 1us)
  expect table.sweep(1) == 0 and table.find_inward(reply) is not none
  table.advance_to(pause + 5m)
  expect table.find_inward(reply) is none and table.sweep(1) == 1
}

test "a connection that reopens replaces its expired self" {
  var table = table_for(village())
  for round in 0..5 {
    table.advance_to(4s * round)
    _ = table.translate_outward(packet_from(0, 1))
    expect table.stored_count() == 1
  }
}

test "at each limit the expired connection gives way, and an older one that's in use doesn't" {
  two_ports = PortRange { first: 1, last: 2 }
  (config, newcomer) = each(
    (village(), packet_from(0, 3, :tcp)),
    (Config { ..village(), ports: two_ports, port_limit: 9 }, packet_from(2, 3)),
    (Config { ..village(), capacity: 2, port_limit: 9 }, packet_from(1, 3, :tcp)),
  )

  var table = table_for(config)
  busy = table.translate_outward(packet_from(0, 1)).reply()
  _ = table.translate_outward(packet_from(0, 2))
  table.advance_to(3s)
  _ = table.translate_inward(busy)
  expect table.translate_outward(newcomer) fails

  table.advance_to(4s)
  expect table.translate_outward(newcomer) succeeds
  expect table.translate_inward(busy) == packet_from(0, 1).reply()
}

test "a sweep removes only what has expired, and no more than its dose" {
  var table = table_for(village())
  for number in 0..4 {
    for protocol in Protocol.all {
      _ = table.translate_outward(packet_from(number, 1, protocol))
    }
  }

  expect table.sweep(9) == 0
  table.advance_to(4s)
  expect [table.sweep(0), table.sweep(3), table.sweep(3), table.sweep(3)] == [0, 3, 1, 0]
  expect table.stored_count() == 4
  for number in 0..4 {
    expect table.find_outward(packet_from(number, 1, :tcp)) is not none
  }
}

test "a connection that opens at the last time a Duration can hold is live" {
  var table = table_for(village())
  table.advance_to(Duration.from_seconds(Int.max_value()))
  expect table.translate_inward(table.translate_outward(packet_from(0, 1)).reply()) succeeds
}
