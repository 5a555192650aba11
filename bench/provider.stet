// The provider that the benchmarks play.
import conntable { Config, Ipv4 }

pub const secret = [u8(7); 16]
pub const household_count = 600

// Household 0 is 100.64.0.1.
pub fn household(number: Int) -> Ipv4 { Ipv4(u32(0x6440_0001 + number)) }

pub fn provider(address_count: Size) -> Config {
  Config {
    capacity: 300_000,
    first_subscriber: household(0),
    subscriber_count: household_count,
    public_addresses: List.filled_by(address_count, n => Ipv4.from_octets(203, 0, 113, u8(1 + n))),
  }
}
