// Makes one text of the WORDs on the command line.

// Words are numbered from 1.
pub type Problem = empty(number: Int) | open_comment(number: Int)

// Refuses words that would have statements skipped unseen. An empty one may be an unset variable,
// and even alone it would keep standard input from being read.
pub fn join(words: [Text]) -> Text {
  if words.find_where(word => word.is_blank()) is some(index) { fail Problem.empty(index + 1) }
  for index, word in words {
    if index + 1 < words.size and ends_in_comment(word) { fail Problem.open_comment(index + 1) }
  }

  words.join(" ")
}

fn ends_in_comment(word: Str) -> Bool { (word.cut_last('\n').1 else word).has('#') }

pub Problem is Shown {
  fn text(self) -> Text {
    match self {
      :empty(number) => "word {number} is empty"
      :open_comment(number) => "word {number} ends inside a comment, which would hide the next"
    }
  }
}
