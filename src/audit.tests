// Audits against a model that asks `match` about one packet of every kind, at every version.
import addr
import system { FakeDisk }
import ./rule { Action, Packet, Ports, Rule }
import ./rule_set { Change, Place }
import ./store { new_store }

with Fs, Disk, FileInfo, FileControl = FakeDisk.new()

table Hosts   | word: Str {
  any_host    | "any"
  ipv4        | "0.0.0.0/0"
  low_half    | "0.0.0.0/1"
  high_half   | "::ffff:128.0.0.0/97"
  ipv6        | "::/0"
  with_mapped | "::fffe:0:0/95"
  but_mapped  | "::fffe:0:0/96"
}

// Every address is in the same networks as one of these.
const hosts: List<Text> = ["127.255.255.255", "::ffff:128.0.0.0", "::fffe:0:1", "::1:0:0:0"]

table Services | word: Str {
  any_port     | "any"
  below        | "0-21"
  up_to        | "0-22"
  ssh          | "22"
  from_on      | "22-65535"
  above        | "23-65535"
}

// Every port is in the same ranges as one of these.
const ports: List<u16> = [0, 22, 65_535]

data Traffic { from: Hosts?, to: Hosts?, port: Services? }

// A rule's index, which wraps around so that it always names one.
type Pick = u8

type Step =
  | insert(Action, Traffic, Pick)
  | update(Pick, Action?, Traffic)
  | move(Pick, Pick)
  | delete(Pick)

type Count = Int where 1 <= it <= 4

fn Traffic.parts(self, action: Action?) -> Parts {
  Parts {
    action,
    source: @from.map(from => rule.parse_addresses(from.word) else panic("bad addresses")),
    destination: @to.map(to => rule.parse_addresses(to.word) else panic("bad addresses")),
    ports: @port.map(port => rule.parse_ports(port.word) else panic("bad ports")),
  }
}

// `ids` are the published rules that the change set hasn't deleted.
fn Step.change(self, edit ids: List<Id>) -> Change {
  match self {
    :insert(action, traffic, at) =>
      :insert(Rule { action }.with_parts(traffic.parts(none)), place(ids, at))
    _ if ids.is_empty() => :insert(Rule { action: :block }, :first)
    :update(pick, action, traffic) =>
      :update(:published(ids[pick % ids.size]), traffic.parts(action))
    :move(pick, at) => {
      id = ids[pick % ids.size]
      :move(:published(id), place(ids.filter(other => other != id), at))
    }
    :delete(pick) => :delete(:published(ids.remove(pick % ids.size)))
  }
}

fn place(ids: [Id], at: Pick) -> Place {
  if ids.get(at % (ids.size + 1)) is some(id) { :before(:published(id)) } else { :last }
}

fn packets_that_fit(filter: Parts) -> List<Packet> {
  addresses = hosts.map(host => addr.parse(host) else panic("bad address"))
  addresses
    .flat_map(source => addresses.flat_map(destination => ports.map(port => Packet {
      source,
      destination,
      port,
    })))
    .filter(packet => Rule { action: :allow }.with_parts(filter).matches(packet))
}

fn plain_deciders(rules: RuleSet, filter: Parts) -> List<Entry?> {
  matched = packets_that_fit(filter).map(packet => rules.first_match(packet))
  var found = List<Entry?>()
  for index, entry in rules.entries {
    if matched.has(index) and (filter.action is none or filter.action == entry.rule.action) {
      found.push(entry)
    }
  }

  if matched.has(none) { found.push(none) }
  found
}

fn plain_stretches(versions: [history.Snapshot], filter: Parts) -> List<Stretch> {
  decided = versions.map(version => plain_deciders(version.rules, filter))
  var found = List<Stretch>()
  for first, those in decided {
    for decider in those {
      if first > 0 and decided[first - 1].has(decider) { continue }
      var last: Int = first
      while last + 1 < decided.size and decided[last + 1].has(decider) { last += 1 }
      found.push(Stretch {
        decider,
        first: versions[first].stamp.version,
        last: versions[last].stamp.version,
        start: if first == 0 { none } else { versions[first].stamp.time },
        end: versions.get(last + 1)?.stamp.time,
      })
    }
  }

  found
}

test "an audit agrees with match, from baselines or from the beginning" (
  opening: List<(Action, Traffic)>,
  steps: List<Step>,
  size: Count,
  interval: Count,
  skipped: (Count, Count),
  asked: (Action?, Traffic),
) {
  fw = new_store(interval)
  opened = fw.open()
  var versions: List<history.Snapshot> = [opened.checked_view().snapshot(:latest)]
  insertions = opening.map(((action, traffic)) => Step.insert(action, traffic, 0))
  for change_set in [insertions] + steps.chunks(size).map(chunk => copy chunk) {
    if change_set.is_empty() { continue }
    var ids = versions[versions.size - 1].rules.entries.map(entry => entry.id)
    _ = fw.publish(change_set.map(step => step.change(edit ids)))
    versions.push(opened.checked_view().snapshot(:latest))
  }

  first = min(skipped.0, versions.size) - 1
  last = max(first, versions.size - skipped.1)
  for filter in [asked.1.parts(asked.0), Parts {}] {
    for view in [opened.checked_view(), opened.checked_view().without_baselines()] {
      var walk = Span.new(view, view.advance(view.beginning(), :version(first)), last)
      expect stretches(edit walk, filter) == plain_stretches(versions[first..last + 1], filter)
    }
  }
}
