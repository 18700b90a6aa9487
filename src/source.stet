// What the files of a chip, a board and an earlier fit share: lines of words, and comments.

// A mistake in an input file. Lines are numbered from 1.
pub data Mistake { line: Int, message: Text }

pub data Line { number: Int, keyword: Str, words: List<Str> }

// Returns the lines that have something on them. A line ends with LF, CR LF or CR, its first word
// is its keyword, and a word that begins with # starts a comment.
pub fn lines_of(text: Str) -> List<Line> {
  var lines = List<Line>()
  for index, line in text.lines().flat_map(part => part.split('\r').list()) {
    // A # inside a word, as in the active-low CS#, stays there for the parser to refuse.
    var words = line.words().list()
    if words.find_where(word => word.starts_with("#")) is some(comment) { words.truncate(comment) }
    if words.is_empty() { continue }
    keyword = words.remove(0)
    lines.push(Line { number: index + 1, keyword, words })
  }

  lines
}

pub fn Line.mistake(self, message: Str) -> Mistake { Mistake { line: @number, message } }

// Names go into the report, so they can't hold its punctuation or a terminal's control codes.
pub fn Line.check_name(self, name: Str) {
  if name.is_empty() or not name.bytes.all(c => c.is_letter() or c.is_digit() or c == '_') {
    fail @mistake("'{name}' isn't a name: use letters, digits and underscores")
  }
}

// Reads a number that's written in decimal digits alone.
pub fn parse_number(digits: Str) -> Int? { Int.of(try digits.parse_digits(10)) }
