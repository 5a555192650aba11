test "an entry gives back what it was given" (connection: Connection, use: Use) {
  var entry = Entry.new(connection, use)
  expect entry.is_in_use() and entry.last_use == use
  expect entry.sends(connection.outgoing()) and entry.expects(connection.incoming())

  entry.mark_queued()
  expect not entry.is_in_use() and not entry.is_vacant()
  expect not entry.sends(connection.outgoing()) and not entry.expects(connection.incoming())
  expect entry.protocol() == connection.protocol and entry.public_port() == connection.public.port
  expect entry.inside() == connection.inside and entry.remote() == connection.remote
}
