// The traffic that a rule covers, as a region. Its axes are the source, the destination and the
// port.
part of rule

pub fn Rule.region(self) -> Region {
  claim every packet: Packet {
    if @is_plain() { result.has(packet.point()) == @covers(packet) }
  }

  region_of(@source, @destination, @ports)
}

// The packets that fit the filter's addresses and ports.
pub fn Parts.region(self) -> Region {
  claim every packet: Packet {
    if @is_plain() { result.has(packet.point()) == @covers(packet) }
  }

  claim every point: Point {
    if result.has(point) { packet_at(point).point() == point }
  }

  region_of(@source else :anywhere, @destination else :anywhere, @ports else all_ports)
}

fn region_of(source: Addresses, destination: Addresses, ports: Ports) -> Region {
  (from, to) = (source.ends(), destination.ends())
  Region { low: [from.0, to.0, ports.low], high: [from.1, to.1, ports.high] }
}

fn Addresses.ends(self) -> (i128, i128) {
  claim every address: Addr {
    if @is_plain() {
      (result.0 <= coordinate(address.unmapped()) <= result.1) == @covers(address)
    }
  }

  :network(network) = self else return (i128.min_value(), i128.max_value())
  net = network.net()
  prove every address: Addr {
    if @is_plain() {
      (coordinate(net.first) <= coordinate(address.unmapped()) <= coordinate(net.last()))
        == @covers(address)
    }
  } by {
    if @is_plain() { network_is_a_run(net, address.unmapped()) }
  }

  (coordinate(net.first), coordinate(net.last()))
}

const ipv4_count = 1 << 32

// The first IPv6 address after those in the mapped form, ::ffff:0:0/96.
const mapped_end = 1 << 48

// IPv4 comes first, and then IPv6 without the mapped form, which is only another way to write IPv4.
// That makes 2^128 hosts, one for each i128, and each network is one run of them. A mapped address
// can only be the last of a wider network, such as ::/80, and stands for the last host before it.
fn coordinate(address: Addr) -> i128 {
  match address {
    :v4(bits) => i128.min_value() + bits
    :v6(0, low) if low < mapped_end => i128.min_value() + min(low + ipv4_count, mapped_end - 1)
    :v6(high, low) => (i128(high) - (1 << 63)) * (1 << 64) + low
  }
}

// The rest is for the claims, and doesn't run.
pub spec fn Packet.point(self) -> Point {
  [coordinate(@source.unmapped()), coordinate(@destination.unmapped()), @port]
}

pub spec fn packet_at(point: Point) -> Packet {
  Packet {
    source: address_at(point[0]),
    destination: address_at(point[1]),
    port: u16.of(point[2]) else 0,
  }
}

spec fn address_at(place: i128) -> Addr {
  claim coordinate(result.unmapped()) == place

  nth = place - i128.min_value()
  if nth < ipv4_count { return :v4(u32(nth)) }
  if nth < mapped_end { return :v6(0, u64(nth - ipv4_count)) }
  :v6(u64(nth / (1 << 64)), u64(nth % (1 << 64)))
}

spec fn is_between(first: Addr, address: Addr, last: Addr) -> Bool {
  match (first, address, last) {
    (:v4(a), :v4(b), :v4(c)) => a <= b <= c
    (:v6(a, a_low), :v6(b, b_low), :v6(c, c_low)) => {
      (a < b or (a == b and a_low <= b_low)) and (b < c or (b == c and b_low <= c_low))
    }
    else => false
  }
}

proof fn network_is_a_run(net: addr.Net, address: Addr) {
  require addr.is_network_start(net.first, net.prefix_length)
  claim addr.shares_prefix(net.first, net.prefix_length, address)
    == is_between(net.first, address, net.last()) by bits
  claim (net.first is :v4(_)) == (net.last() is :v4(_))
}
