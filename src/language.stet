// Reads the statements that users type. README.md has the grammar.
import addr
import time
import ./history { AsOf, Version }
import ./rule { Action, Packet, Parts, Rule }
import ./rule_set { Change, Id, Nth, Place, Ref }

pub type Statement = change(Change) | publish | discard | restore(AsOf) | query(Query)

pub type Query =
  | list(AsOf, filter: Parts)
  | first_match(AsOf, Packet)
  | compare(AsOf, AsOf)
  | trace(Id)
  | audit(Inquiry)
  | changes(Inquiry)
  | versions
  | verify

// A question about the versions from `first` to `last`. A brief answer leaves out the times.
pub data Inquiry { first: AsOf, last: AsOf, filter: Parts, is_brief: Bool }

// `found` is none at the end of a statement.
pub data SyntaxError { expected: Text, found: Text? }

// The words of one statement, and how many have been read.
type Parser { words: List<Str>, at: Size = 0 }

// A semicolon separates statements, and # starts a comment.
pub fn parse_line(line: Str) -> List<Statement> {
  // What follows a carriage return may look like a line of its own, and yet be part of a comment.
  if line.cut('\r').1 is some(rest) and not rest.is_blank() {
    expected = "the end of the line after a carriage return"
    fail SyntaxError { expected, found: rest.words().first() }
  }

  var statements = List<Statement>()
  for text in line.cut('#').0.split(';') {
    if text.is_blank() { continue }
    var parser = Parser { words: text.words().list() }
    statements.push(parser.statement())
    if parser.peek() is not none { fail parser.error("the end of the statement") }
  }

  statements
}

fn Parser.statement(edit self) -> Statement {
  if @accept("insert") {
    return :change(:insert(@rule(), @optional_place() else :last))
  }

  if @accept("edit") { return :change(:update(@ref(), @some_parts())) }
  if @accept("move") { return :change(:move(@ref(), @place())) }
  if @accept("delete") { return :change(:delete(@ref())) }
  if @accept("publish") { return :publish }
  if @accept("discard") { return :discard }
  if @accept("restore") { return :restore(@as_of()) }
  if @accept("list") { return :query(:list(@optional_as_of(), @optional_filter())) }
  if @accept("match") { return :query(:first_match(@optional_as_of(), @packet())) }
  if @accept("compare") { return :query(:compare(@as_of(), @as_of())) }
  if @accept("trace") {
    return :query(:trace(@value("a rule, such as r7", parse_id)))
  }

  if @accept("audit") { return :query(:audit(@inquiry())) }
  if @accept("changes") { return :query(:changes(@inquiry())) }
  if @accept("versions") { return :query(:versions) }
  if @accept("verify") { return :query(:verify) }
  fail @error("a statement, such as list or insert")
}

fn Parser.rule(edit self) -> Rule {
  Rule { action: @value("allow or block", word => Action.from_name(word)) }.with_parts(
    @parts(false)
  )
}

fn Parser.inquiry(edit self) -> Inquiry {
  Inquiry {
    first: @as_of(),
    last: @as_of(),
    filter: @optional_filter(),
    is_brief: @accept("brief"),
  }
}

fn Parser.optional_filter(edit self) -> Parts {
  if @accept("where") { @some_parts() } else { Parts {} }
}

fn Parser.some_parts(edit self) -> Parts {
  parts = @parts(true)
  if parts == Parts {} { fail @error("allow, block, from, to or port") }
  parts
}

// The parts may come in any order. This stops at one that's repeated, which the caller then
// refuses.
fn Parser.parts(edit self, may_have_action: Bool) -> Parts {
  addresses = "any, an address, or a network's first address and prefix, such as 10.0.0.0/8"
  var parts = Parts {}
  loop {
    if may_have_action and parts.action is none and @accept("allow") {
      parts.action = :allow
    } else if may_have_action and parts.action is none and @accept("block") {
      parts.action = :block
    } else if parts.source is none and @accept("from") {
      parts.source = @value(addresses, word => rule.parse_addresses(word))
    } else if parts.destination is none and @accept("to") {
      parts.destination = @value(addresses, word => rule.parse_addresses(word))
    } else if parts.ports is none and @accept("port") {
      parts.ports = @value("any, a port or a range such as 80-90", word => rule.parse_ports(word))
    } else {
      return parts
    }
  }
}

fn Parser.packet(edit self) -> Packet {
  @demand("from")
  source = @value("an address", word => addr.parse(word))
  @demand("to")
  destination = @value("an address", word => addr.parse(word))
  @demand("port")
  Packet { source, destination, port: @value("a port", word => rule.parse_port(word)) }
}

fn Parser.place(edit self) -> Place {
  @optional_place() else fail @error("first, last, before or after")
}

fn Parser.optional_place(edit self) -> Place? {
  if @accept("first") { return :first }
  if @accept("last") { return :last }
  if @accept("before") { return :before(@ref()) }
  if @accept("after") { return :after(@ref()) }
  none
}

fn Parser.ref(edit self) -> Ref { @value("a rule, such as r7 or new1", parse_ref) }

fn Parser.optional_as_of(edit self) -> AsOf {
  if @accept("at") { @as_of() } else { :latest }
}

fn Parser.as_of(edit self) -> AsOf {
  @value("latest, a version such as v3, or a time such as 2027-01-06T09:30:00Z", parse_as_of)
}

fn Parser.peek(self) -> Str? { @words.get(@at) }

fn Parser.accept(edit self, keyword: Str) -> Bool {
  if @peek() != keyword { return false }
  @at += 1
  true
}

fn Parser.demand(edit self, keyword: Str) {
  if not @accept(keyword) { fail @error(keyword) }
}

fn Parser.value<T: Owned>(edit self, expected: Str, parse: fn(Str) -> T?) -> T {
  word = @peek() else fail @error(expected)
  value = parse(word) else fail @error(expected)
  @at += 1
  value
}

fn Parser.error(self, expected: Str) -> SyntaxError { SyntaxError { expected, found: @peek() } }

fn parse_ref(word: Str) -> Ref? {
  if number_after("new", word) is some(nth) { return :inserted(try Nth.of(nth)) }
  :published(try parse_id(word))
}

fn parse_id(word: Str) -> Id? { Id.of(try number_after("r", word)) }

fn parse_as_of(word: Str) -> AsOf? {
  if word == "latest" { return :latest }
  if number_after("v", word) is some(version) { return :version(try Version.of(version)) }
  :time(try time.parse(word))
}

fn number_after(prefix: Str, word: Str) -> Int? {
  Int.of(try (try word.strip_prefix(prefix)).to_u64())
}

pub SyntaxError is Shown {
  fn text(self) -> Text {
    found = @found else return "expected {@expected}, but the statement ends"
    "expected {@expected}, but found \"{found}\""
  }
}
