// The traffic that a rule covers, as a region. Its axes are the source, the destination and the
// port.
part of rule

pub fn Rule.region(self) -> Region { region_of(@source, @destination, @ports) }

// The packets that fit the filter's addresses and ports.
pub fn Parts.region(self) -> Region {
  region_of(@source else :anywhere, @destination else :anywhere, @ports else all_ports)
}

fn region_of(source: Addresses, destination: Addresses, ports: Ports) -> Region {
  (from, to) = (source.ends(), destination.ends())
  Region { low: [from.0, to.0, ports.low], high: [from.1, to.1, ports.high] }
}

fn Addresses.ends(self) -> (i128, i128) {
  :network(network) = self else return (i128.min_value(), i128.max_value())
  net = network.net()
  (coordinate(net.first), coordinate(net.last()))
}

const ipv4_count = 1 << 32

// The first IPv6 address after those in the mapped form, ::ffff:0:0/96.
const mapped_end = 1 << 48

// IPv4 comes first, and then IPv6 without the mapped form, which is only another way to write IPv4.
// That makes 2^128 hosts, one for each i128, and each network is one run of them. A mapped address
// can only be the last of a wider network, such as ::/80, and stands for the last host before it.
fn coordinate(address: Addr) -> i128 {
  match address {
    :v4(bits) => i128.min_value() + bits
    :v6(0, low) if low < mapped_end => i128.min_value() + min(low + ipv4_count, mapped_end - 1)
    :v6(high, low) => (i128(high) - (1 << 63)) * (1 << 64) + low
  }
}
