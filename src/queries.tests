// A small world of 8 addresses and 4 ports, where a model can try every packet.
import system { FakeDisk }
import ./rule { Action }
import ./store { Store, new_store }

with Fs, Disk, FileInfo, FileControl = FakeDisk.new()

table Hosts | word: Str       | first: Int | last: Int {
  any_host  | "any"           | 0          | 7
  ipv4      | "0.0.0.0/0"     | 0          | 3
  low_pair  | "10.0.0.0/31"   | 0          | 1
  high_pair | "10.0.0.2/31"   | 2          | 3
  one_ipv4  | "10.0.0.1"      | 1          | 1
  mapped    | "::ffff:a00:2"  | 2          | 2
  ipv6      | "::/0"          | 4          | 7
  site      | "2001:db8::/63" | 4          | 6
  subnet    | "2001:db8::/65" | 4          | 4
}

const hosts: List<Text> = [
  "10.0.0.0",
  "::ffff:10.0.0.1",
  "10.0.0.2",
  "10.0.0.3",
  "2001:db8::7fff:0:0:1",
  "2001:db8::8000:0:0:0",
  "2001:db8:0:1::",
  "2001:db8:0:2::",
]

type Host = Int where 0 <= it <= 7
type Port = Int where 0 <= it <= 3
data Flow { from: Host, to: Host, port: Port }
data Traffic { from: Hosts, to: Hosts, low: Port, high: Port } where low <= high

fn Traffic.words(self) -> Text { "from {@from.word} to {@to.word} port {@low}-{@high}" }

fn Traffic.has(self, flow: Flow) -> Bool {
  @from.first <= flow.from <= @from.last
    and @to.first <= flow.to <= @to.last
    and @low <= flow.port <= @high
}

fn every_flow() -> List<Flow> {
  List.filled_by(256, i => Flow { from: i / 32, to: i / 4 % 8, port: i % 4 })
}

fn store_with(rules: [(Action, Traffic)]) -> Store {
  fw = new_store()
  _ = fw.publish(rules.map(((action, traffic)) => {
    [:change(change)] =
      language.parse_line("insert {action.name} {traffic.words()}") else panic("not a change")
    change
  }))

  fw
}

fn ask(fw: Store, words: Str) -> List<Text> {
  [:query(query)] = language.parse_line(words) else panic("not a query")
  answer(fw.open().checked_view(), query).lines().map(line => "{line}")
}

test "match shows the first rule that covers the packet" (
  rules: List<(Action, Traffic)>,
  flow: Flow,
) {
  fw = store_with(rules)
  shown = ask(fw, "match from {hosts[flow.from]} to {hosts[flow.to]} port {flow.port}")
  if rules.find_where(((_, traffic)) => traffic.has(flow)) is some(at) {
    expect shown == ["v1: {rules[at].0.name}", ask(fw, "list")[at + 1]]
  } else {
    expect shown == ["v1: no rule matches"]
  }
}

test "a filter shows the rules that share a packet with it, in order" (
  rules: List<(Action, Traffic)>,
  wanted: Action?,
  filter: Traffic,
) {
  fw = store_with(rules)
  flows = every_flow().filter(flow => filter.has(flow))
  rows = ask(fw, "list")
  var expected = List<Text>()
  for at, (action, traffic) in rules {
    if (wanted is none or wanted == action) and flows.any(flow => traffic.has(flow)) {
      expected.push(rows[at + 1])
    }
  }

  shown = ask(fw, "list where {wanted?.name else ""} {filter.words()}")
  expect shown[0].starts_with("v1: {expected.size} of {rules.size} rule") and shown[1..] == expected
}
