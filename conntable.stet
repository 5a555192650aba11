// A fixed-size address translation table, for subscribers who share a few public addresses. Each
// connection is stored once, and indexed from both sides.

pub module

import ./src/config as configs
import ./src/outcomes
import ./src/packets
import ./src/port_pool
import ./src/table as tables

pub type Table = tables.Table
pub type Refusal = outcomes.Refusal
pub type Outcome = outcomes.Outcome
pub type Config = configs.Config
pub type ConfigError = configs.ConfigError
pub type Count = configs.Count
pub type Timeout = configs.Timeout
pub type PortRange = port_pool.PortRange
pub type Ipv4 = packets.Ipv4
pub type Protocol = packets.Protocol
pub type Endpoint = packets.Endpoint
pub type Packet = packets.Packet
pub type Connection = packets.Connection
pub type Event = packets.Event
