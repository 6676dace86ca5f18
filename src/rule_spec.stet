// Which traffic a rule covers, for the claims in rule.stet. None of this runs.
part of rule

// Whether the rule applies to the packet.
spec fn Rule.covers(self, packet: Packet) -> Bool {
  @source.covers(packet.source)
    and @destination.covers(packet.destination)
    and @ports.covers(packet.port)
}

// Whether the packet is among the traffic that a filter asks about.
pub spec fn Parts.covers(self, packet: Packet) -> Bool {
  (if @source is some(source) { source.covers(packet.source) } else { true })
    and (if @destination is some(to) { to.covers(packet.destination) } else { true })
    and (if @ports is some(ports) { ports.covers(packet.port) } else { true })
}

spec fn Ports.covers(self, port: u16) -> Bool { @low <= port <= @high }

// A network covers the addresses of its family that begin with its prefix. An IPv4 address in the
// mapped form, such as ::ffff:10.0.0.1, counts as IPv4.
spec fn Addresses.covers(self, address: Addr) -> Bool {
  :network(network) = self else return true
  addr.shares_prefix(network.first, network.prefix_length, address.unmapped())
}

// Whether a network is one that a user can type. It has no bit set after its prefix, and isn't in
// the mapped form.
spec fn Addresses.is_plain(self) -> Bool {
  :network(network) = self else return true
  addr.is_network_start(network.first, network.prefix_length)
    and network.first.unmapped() == network.first
}

pub spec fn Rule.is_plain(self) -> Bool { @source.is_plain() and @destination.is_plain() }

pub spec fn Parts.is_plain(self) -> Bool {
  (@source else :anywhere).is_plain() and (@destination else :anywhere).is_plain()
}

// A packet that both cover, if any does.
spec fn Rule.shared_with(self, filter: Parts) -> Packet {
  Packet {
    source: @source.shared_with(filter.source else :anywhere),
    destination: @destination.shared_with(filter.destination else :anywhere),
    port: max(@ports.low, (filter.ports else all_ports).low),
  }
}

// An address that both cover, if any does: the first of the narrower network.
spec fn Addresses.shared_with(self, other: Addresses) -> Addr {
  match (self, other) {
    (:network(ours), :network(theirs)) => {
      if ours.prefix_length >= theirs.prefix_length { ours.first } else { theirs.first }
    }
    (:network(only), :anywhere) | (:anywhere, :network(only)) => only.first
    (:anywhere, :anywhere) => :v4(0)
  }
}
