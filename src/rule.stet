// One firewall rule: what it covers, and how it's written.
part rule_region, rule_spec

import addr { Addr }
import bytes { Bytes }
import ./region { Point, Region }

pub type Action = allow | block

// The addresses that a rule covers. A network is saved as its two parts, since those are proved to
// read back and an `addr.Net` isn't.
pub type Addresses = anywhere | network(Network)

pub data Network { first: Addr, prefix_length: u8 }
  where prefix_length <= if first is :v4(_) { 32 } else { 128 }

pub data Ports { low: u16, high: u16 } where low <= high

pub const all_ports = Ports { low: 0, high: 65_535 }

pub data Rule {
  action: Action,
  source: Addresses = :anywhere,
  destination: Addresses = :anywhere,
  ports: Ports = all_ports,
}

// Some of a rule's parts: those that an edit sets, or those that a filter asks about.
pub data Parts {
  action: Action? = none,
  source: Addresses? = none,
  destination: Addresses? = none,
  ports: Ports? = none,
}

pub data Packet { source: Addr, destination: Addr, port: u16 }

pub Addresses is Bytes
pub Ports is Bytes
pub Rule is Bytes

pub fn Rule.with_parts(self, parts: Parts) -> Rule {
  // A part that's named is set, and one that isn't is kept.
  claim parts.action == result.action or (parts.action is none and result.action == @action)
  claim parts.source == result.source or (parts.source is none and result.source == @source)
  claim parts.destination == result.destination
    or (parts.destination is none and result.destination == @destination)
  claim parts.ports == result.ports or (parts.ports is none and result.ports == @ports)

  Rule {
    action: parts.action else @action,
    source: parts.source else @source,
    destination: parts.destination else @destination,
    ports: parts.ports else @ports,
  }
}

// The edit that turns any rule into this one.
pub fn Rule.parts(self) -> Parts {
  claim every other: Rule { other.with_parts(result) == self }

  Parts { action: @action, source: @source, destination: @destination, ports: @ports }
}

pub fn Rule.matches(self, packet: Packet) -> Bool {
  claim if @is_plain() { result == @covers(packet) }

  @source.has(packet.source)
    and @destination.has(packet.destination)
    and @ports.low <= packet.port <= @ports.high
}

fn Addresses.has(self, address: Addr) -> Bool {
  claim if @is_plain() { result == @covers(address) }

  :network(network) = self else return true
  network.net().contains(address)
}

// Whether the rule has the filter's action, and covers some of the traffic that it describes.
pub fn Rule.passes(self, filter: Parts) -> Bool {
  claim if @is_plain() and filter.is_plain() {
    result
      == ((filter.action is none or filter.action == @action)
        and any packet: Packet { @covers(packet) and filter.covers(packet) })
  } by {
    shared = @shared_with(filter)
    prove if result { @covers(shared) and filter.covers(shared) }
  }

  (filter.action else @action) == @action
    and @source.overlaps(filter.source else :anywhere)
    and @destination.overlaps(filter.destination else :anywhere)
    and @ports.overlaps(filter.ports else all_ports)
}

// A search for the rules that could have let a packet through never hides one that did.
pub proof fn no_filter_hides_a_match(rule: Rule, filter: Parts, packet: Packet) {
  require rule.is_plain(), filter.is_plain(), filter.action is none, filter.covers(packet)
  claim if rule.matches(packet) { rule.passes(filter) }
}

fn Addresses.overlaps(self, other: Addresses) -> Bool {
  claim if @is_plain() and other.is_plain() {
    if result {
      @covers(@shared_with(other)) and other.covers(@shared_with(other))
    } else {
      every address: Addr { not (@covers(address) and other.covers(address)) }
    }
  }

  (:network(ours), :network(theirs)) = (self, other) else return true
  ours.net().overlaps(theirs.net())
}

fn Ports.overlaps(self, other: Ports) -> Bool { @low <= other.high and other.low <= @high }

fn Network.net(self) -> addr.Net {
  claim result.prefix_length == @prefix_length
  claim if addr.is_network_start(@first, @prefix_length) { result.first == @first }

  addr.Net.new(@first, @prefix_length) else panic("a Network's prefix fits its address")
}

// Reads "any", an address or a network. An IPv4 network in IPv6's mapped form, as servers often log
// one, is read as IPv4, so that no host has two spellings that match different rules.
pub fn parse_addresses(word: Str) -> Addresses? {
  claim if result is some(addresses) { addresses.is_plain() }

  if word == "any" { return :anywhere }
  net = try addr.parse_net(word)
  first = net.first.unmapped()
  mapped_bits = if first == net.first { 0 } else { 96 }
  :network(Network { first, prefix_length: u8(net.prefix_length - mapped_bits) })
}

// Reads "any", a port, or a range such as 8000-8080.
pub fn parse_ports(word: Str) -> Ports? {
  if word == "any" { return all_ports }
  (first, last) = word.cut('-')
  low = try parse_port(first)
  high = try parse_port(last else first)
  if low > high { return none }
  Ports { low, high }
}

pub fn parse_port(word: Str) -> u16? { u16.of(try word.to_u64()) }

pub Addresses is Shown {
  fn text(self) -> Text {
    :network(network) = self else return "any"
    net = network.net()
    if net.first == net.last() { "{net.first}" } else { "{net}" }
  }
}

pub Ports is Shown {
  fn text(self) -> Text {
    if self == all_ports { "any" } else if @low == @high { "{@low}" } else { "{@low}-{@high}" }
  }
}

pub Rule is Shown {
  fn text(self) -> Text {
    "{@action.name} from {@source} to {@destination} port {@ports}"
  }
}
