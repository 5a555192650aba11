// What the table answers an event with.
import ./packets { Connection, Packet }

// Why a packet wasn't translated. If several reasons apply, the first of these is given, except
// that `too_many_connections` ranks right after `subscriber_at_limit`. It's listed last so that the
// others keep their numbers.
pub type Refusal =
  | not_a_subscriber
  | subscriber_at_limit
  | no_free_port
  | table_full
  | no_connection
  | too_many_connections

pub Refusal is Shown {
  fn text(self) -> Text {
    match self {
      :not_a_subscriber => "the sender isn't a subscriber"
      :subscriber_at_limit => "the subscriber is at the port limit"
      :no_free_port => "the subscriber's public address has no free port"
      :table_full => "the table is at its capacity"
      :no_connection => "no live connection expects this packet"
      :too_many_connections => "the subscriber is at the connection limit"
    }
  }
}

pub type Outcome = translated(Packet) | refused(Refusal) | closed(Connection) | swept(Size)
