fn addresses(word: Str) -> Addresses { parse_addresses(word) else panic("bad addresses") }
fn region_from(word: Str) -> Region { Parts { source: addresses(word) }.region() }
fn ports(word: Str) -> Ports { parse_ports(word) else panic("bad ports") }

test "addresses are written as they're read" {
  word = each("any", "10.0.0.1", "10.0.0.0/8", "0.0.0.0/0", "::1", "2001:db8::/32", "::/0")
  expect "{addresses(word)}" == word
}

test "a host has one spelling" {
  expect addresses("10.0.0.1/32") == addresses("10.0.0.1")
  expect addresses("::ffff:10.0.0.1") == addresses("10.0.0.1")
  expect addresses("::ffff:10.0.0.0/104") == addresses("10.0.0.0/8")
  expect addresses("::ffff:0:0/96") == addresses("0.0.0.0/0")
}

test "malformed addresses are refused" {
  word = each("", "10.0.0", "10.0.0.256", "10.0.0.1/8", "10.0.0.0/33", "::ffff:0:0/95", "host")
  expect parse_addresses(word) is none
}

test "ports are written as they're read" (range: Ports) { expect parse_ports("{range}") == range }

test "malformed ports are refused" {
  expect parse_ports(each("", "-", "1-", "-1", "+1", "65536", "9-8", "1-2-3", "http")) is none
}

test "an edit sets only the parts that it names" {
  rule = Rule { action: :allow, source: addresses("10.0.0.0/8"), ports: ports("22") }
  expect "{rule.with_parts(Parts {})}" == "allow from 10.0.0.0/8 to any port 22"
  expect "{rule.with_parts(Parts { action: :block, destination: addresses("::1") })}"
    == "block from 10.0.0.0/8 to ::1 port 22"
  expect "{rule.with_parts(Parts { source: :anywhere, ports: ports("1-9") })}"
    == "allow from any to any port 1-9"
}

test "a filter passes the rules that overlap it" {
  rule = Rule { action: :allow, source: addresses("10.1.0.0/16"), ports: ports("80-90") }
  expect rule.passes(Parts {}) and rule.passes(Parts { action: :allow })
  expect not rule.passes(Parts { action: :block })
  for word in ["any", "10.0.0.0/8", "10.1.0.0", "10.1.255.255"] {
    expect rule.passes(Parts { source: addresses(word) })
  }

  for word in ["10.0.255.255", "10.2.0.0/16", "::/0"] {
    expect not rule.passes(Parts { source: addresses(word) })
    expect rule.passes(Parts { destination: addresses(word) })
  }

  for word in ["80", "90", "1-80", "any"] { expect rule.passes(Parts { ports: ports(word) }) }
  for word in ["79", "91-99"] { expect not rule.passes(Parts { ports: ports(word) }) }
}

test "a rule matches a packet up to the edges of its networks and ports" {
  rule = Rule {
    action: :allow,
    source: addresses("10.1.0.0/16"),
    destination: addresses("192.0.2.4/31"),
    ports: ports("80-90"),
  }

  (source, has_source) = each(
    ("10.1.0.0", true),
    ("10.1.255.255", true),
    ("::ffff:10.1.0.1", true),
    ("10.0.255.255", false),
    ("10.2.0.0", false),
    ("::10.1.0.1", false),
  )
  host = each(3..=6)
  port = each(79, 80, 90, 91)
  packet = Packet {
    source: addr.parse(source) else panic("bad address"),
    destination: addr.parse("192.0.2.{host}") else panic("bad address"),
    port: u16(port),
  }

  expect rule.matches(packet) == (has_source and host is 4 | 5 and port is 80 | 90)
}

test "a rule for any address and port matches every packet" (packet: Packet) {
  expect Rule { action: :block }.matches(packet)
}

test "the addresses in the mapped form are no part of an IPv6 network's region" {
  expect region_from("::fffe:0:0/95") == region_from("::fffe:0:0/96")
  expect not region_from("::/0").overlaps(region_from("0.0.0.0/0"))
  expect region_from("any").find_gap([region_from("::/0"), region_from("0.0.0.0/0")]) is none
}

test "a network's region is just those of its two halves" {
  (whole, low, high) = each(
    ("0.0.0.0/0", "0.0.0.0/1", "128.0.0.0/1"),
    ("255.255.255.254/31", "255.255.255.254", "255.255.255.255"),
    ("::/0", "::/1", "8000::/1"),
    ("::/63", "::/64", "0:0:0:1::/64"),
    ("::/79", "::/80", "::1:0:0:0/80"),
    ("::/127", "::", "::1"),
    ("::fffc:0:0/94", "::fffc:0:0/95", "::fffe:0:0/96"),
  )
  expect not region_from(low).overlaps(region_from(high))
  expect region_from(whole).find_gap([region_from(low)]) is some(gap) and region_from(high).has(gap)
  expect region_from(whole).find_gap([region_from(low), region_from(high)]) is none
}
