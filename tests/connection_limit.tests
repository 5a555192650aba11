import conntable { Config, Protocol, Refusal }
import ./helpers { packet_from, provider, table_for, village }

test "the default is an equal share of the capacity, or the port limit if that's higher" {
  expect table_for(Config { ..provider(4), capacity: 300_599 }).connection_limit == 500
  expect table_for(Config { ..provider(4), port_limit: 1000 }).connection_limit == 1000
  expect table_for(Config { ..provider(4), connection_limit: 7 }).connection_limit == 7
}

test "it counts both protocols, and only a subscriber's own live connections" {
  var table = table_for(Config { ..village(), connection_limit: 1 })
  _ = table.translate_outward(packet_from(0, 1))
  next = packet_from(0, 2, each(Protocol.all))
  expect table.translate_outward(next) fails :too_many_connections
  expect table.translate_outward(packet_from(0, 1)) succeeds
  expect table.translate_outward(packet_from(2, 1)) succeeds
  table.advance_to(4s)
  expect table.translate_outward(next) succeeds
}

test "its reason comes after the port limit's, and before a full table's" {
  (port_limit, why) = each((1, Refusal.subscriber_at_limit), (2, Refusal.too_many_connections))
  var table = table_for(Config { ..village(), capacity: 1, port_limit, connection_limit: 1 })
  _ = table.translate_outward(packet_from(0, 1))
  expect table.translate_outward(packet_from(0, 2)) fails why
}

expect "{Refusal.too_many_connections}" == "the subscriber is at the connection limit"
