// What the chip's file and the board's have in common: lines of words, with comments after a #.

// A mistake in an input file. Lines are numbered from 1.
pub data Mistake { line: Int, message: Text }

pub data Line { number: Int, keyword: Str, words: List<Str> }

// Returns the lines that have something on them. A line's first word is its keyword.
pub fn lines_of(text: Str) -> List<Line> {
  var lines = List<Line>()
  for index, line in text.lines() {
    (content, _) = line.cut('#')
    var words = content.words().list()
    if words.is_empty() { continue }
    keyword = words.remove(0)
    lines.push(Line { number: index + 1, keyword, words })
  }

  lines
}

pub fn Line.mistake(self, message: Str) -> Mistake { Mistake { line: @number, message } }

// Names go into the report, so they can't hold its punctuation or a terminal's control codes.
pub fn Line.check_name(self, name: Str) {
  if name.is_empty() or not name.bytes.all(c => c.is_letter() or c.is_digit() or c == '_') {
    fail @mistake("'{name}' isn't a name: use letters, digits and underscores")
  }
}

// Reads a number that's written in decimal digits alone.
pub fn parse_number(digits: Str) -> Int? { Int.of(try digits.parse_digits(10)) }
