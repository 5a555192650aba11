test "an entry gives back what it was given" (connection: Connection, use: Use, marks: List<Bool>) {
  var entry = Entry.new(connection, use)
  for mark in marks { entry.set_oldest(mark) }
  expect entry.is_oldest() == (marks.last() else false)
  expect not entry.is_vacant() and entry.last_use == use
  expect entry.sends(connection.outgoing()) and entry.expects(connection.incoming())
  expect entry.holds(connection.protocol, connection.public.port)
  expect entry.protocol() == connection.protocol and entry.public_port() == connection.public.port
  expect entry.inside() == connection.inside and entry.remote() == connection.remote
}
