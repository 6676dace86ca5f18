import ./rule { Ports }

fn parse(text: Str) -> Statement {
  [statement] = parse_line(text) else panic("not one statement")
  statement
}

fn complaint(text: Str) -> Text {
  _ = parse_line(text) catch e { return "{e}" }
  "accepted"
}

const ssh = Ports { low: 22, high: 22 }

test "changes" {
  expect parse("insert block") == :change(:insert(Rule { action: :block }, :last))
  expect parse("insert allow port 22 from any before new2")
    == :change(:insert(Rule { action: :allow, ports: ssh }, :before(:inserted(2))))
  expect parse("edit r7 to any block")
    == :change(:update(:published(7), Parts { action: :block, destination: :anywhere }))
  expect parse("move r1 after r2") == :change(:move(:published(1), :after(:published(2))))
  expect parse("\tdelete  r1 ") == :change(:delete(:published(1)))
}

test "a rule that's printed can be typed back in" {
  text = "block from 10.0.0.0/8 to 2001:db8::1 port 80-90"
  expect parse("insert {text}") is :change(:insert(typed, :last)) and "{typed}" == text
}

test "a query's version or time" {
  expect parse(each("list", "list at latest")) == :query(:list(:latest, Parts {}))
  expect parse("list at v0 where port 22") == :query(:list(:version(0), Parts { ports: ssh }))
  expect parse("list at 1970-01-01T01:00:05+01:00")
    == :query(:list(:time(Moment.from_seconds(5)), Parts {}))
}

test "a span's filter comes before `brief`" {
  whole = Inquiry { first: :version(1), last: :latest, filter: Parts {}, is_brief: false }
  expect parse("audit v1 latest") == :query(:audit(whole))
  expect parse("changes v1 latest") == :query(:changes(whole))
  expect parse("changes v1 latest where port 22 brief")
    == :query(:changes(Inquiry { ..whole, filter: Parts { ports: ssh }, is_brief: true }))
}

test "separators and comments" {
  expect parse_line(each("", " ; ;", "# publish")) == []
  expect parse_line("discard;publish # ; discard") == [:discard, :publish]
}

test "a mistake says what was expected" {
  expect complaint("move r1") == "expected first, last, before or after, but the statement ends"
  expect complaint("delete 7") == `expected a rule, such as r7 or new1, but found "7"`
  expect complaint("edit r1 port 1 port 2") == `expected the end of the statement, but found "port"`
}

test "nothing that's doubtful is guessed at" {
  line = each(
    "insert port 22",
    "insert allow block",
    "insert allow from 10.0.0.1/8",
    "edit r1",
    "edit r1 allow block",
    "delete r0",
    "delete new0",
    "delete r9223372036854775808",
    "list where",
    "list at v-1",
    "list at 2027-01-06",
    "list at 2027-01-06T09:30:00",
    "match from 10.0.0.0/8 to ::1 port 1",
    "match from ::1 to ::1",
    "changes v1",
    "changes v1 v2 where brief",
    "changes v1 v2 brief where allow",
    "publish now",
    "restore",
    "restore at v1",
    "restore v1 v2",
    "restore v1 where allow",
  )
  expect parse_line(line) fails SyntaxError { .. }
}

test "no line makes the parser panic" (start: Bool, text: Text) {
  _ = complaint(if start { "insert allow from {text}" } else { text })
}

table Piece | text: Str {
  statement | "delete r1;"
  comment   | "# note"
  space     | " "
  tab       | "\t"
  cr        | "\r"
}

// An editor may show a new row after a carriage return, where a terminal writes over the old one.
test "a line gives all the statements that its rows show, or is refused" (pieces: List<Piece>) {
  var shown = 0, is_in_comment = false, has_returned = false, is_doubtful = false
  for piece in pieces {
    if piece is :statement and not is_in_comment { shown += 1 }
    if piece is :statement | :comment and has_returned { is_doubtful = true }
    if piece is :comment { is_in_comment = true }
    if piece is :cr { (is_in_comment, has_returned) = (false, true) }
  }

  line = pieces.map(piece => piece.text).join("")
  if is_doubtful {
    expect complaint(line).contains("carriage return")
  } else {
    expect parse_line(line) == List.filled(shown, Statement.change(:delete(:published(1))))
  }
}
