// The statements that are given as WORDs on the command line.
import server/scenarios { CommandResult, run_command }
import ./commands { failure, lines, ok }
import ./fixtures { ssh, with_empty_store, with_three_rules }

fn empty_word(number: Int) -> CommandResult { failure(2, "word {number} is empty") }

fn open_comment(number: Int) -> CommandResult {
  failure(2, "word {number} ends inside a comment, which would hide the next")
}

test "an empty word, or a comment that would hide a word, stops every statement" with scenarios {
  with_empty_store(() => {
    expect run_command("fw 'insert allow; publish # ssh' '; insert block; publish'")
      == open_comment(1)
    expect run_command("fw insert allow '# office' from 10.0.0.0/8 '\npublish'") == open_comment(3)
    expect run_command("fw ''", input: "insert block; publish\n") == empty_word(1)
    expect run_command("fw 'list; insert allow' ' ' '; publish'") == empty_word(2)
    expect run_command("fw 'list # all' list ''") == empty_word(3)
    expect run_command("missing init ''") == empty_word(2)
    expect ok("list") == "v0: 0 rules\n"
  })
}

test "a comment may end within its word, or be in the last one" with scenarios {
  with_empty_store(() => {
    expect run_command("fw 'insert {ssh} # ssh\n' 'insert block;' 'publish # done; delete r1'")
      == CommandResult { stdout: "published v1, inserting r1 to r2\n" }
    expect run_command("fw 'list # all of them' --from-beginning").stdout
      == lines(["v1: 2 rules", "1 r1 {ssh}", "2 r2 block from any to any port any"])

    // Standard input may have blank lines.
    expect ok("# tidy up\n\n \ndelete r2; publish # a mistake\nrestore v1\nrestore v1\nlist")
      == lines([
        "published v2",
        "published v3, inserting r3",
        "published v4, inserting r4",
        "v4: 2 rules",
        "1 r1 {ssh}",
        "2 r4 block from any to any port any",
      ])
  })
}

test "a comment on the command line ends with its line" with scenarios {
  with_three_rules(() => {
    expect run_command("fw 'delete r1 # old\npublish'")
      == CommandResult { stdout: "published v2\n" }
  })
}

table Piece | typed: Str {
  statement | "list;"
  comment   | "#"
  new_line  | "\n"
  crlf      | "\r\n"
  space     | " "
  tab       | "\t"
}

type Word = List<Piece> where it.size <= 4
type Words = List<Word> where 1 <= it.size <= 3

test "a run that isn't refused does all that each of its words does alone" (drawn: Words)
    with scenarios {
  with_empty_store(() => {
    words = drawn.map(word => word.map(piece => "{piece.typed}").join(""))
    var expected = CommandResult {}
    for index, word in words {
      alone = ok(word)
      expected.stdout += alone
      if index + 1 < words.size and ok("{word} list") == alone {
        expected = open_comment(index + 1)
        break
      }
    }

    if drawn.find_where(word => not word.has(:statement) and not word.has(:comment))
        is some(index) {
      expected = empty_word(index + 1)
    }

    expect run_command("fw '{words.join("' '")}'", input: "list\n") == expected
  })
}
