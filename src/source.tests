table Word   | text: Str {
  name       | "signal"
  option     | "run=on+up"
  active_low | "cs#"
  numbered   | "led#2"
}

table Gap | text: Str {
  space   | " "
  tab     | "\t"
  wide    | " \t "
}

table Comment | text: Str {
  bare        | "#"
  tight       | "#signal a"
  nested      | "# signal cs# # 片选"
}

table Ending | text: Str {
  lf         | "\n"
  crlf       | "\r\n"
  cr         | "\r"
}

data Written { is_indented: Bool, words: List<Word>, gap: Gap, comment: Comment?, ending: Ending }

test "every word outside a comment is read whole, with its line's number" (
  lines: List<Written>,
  has_last_ending: Bool,
) {
  var text = "", expected = List<(Int, List<Text>)>()
  for index, line in lines {
    words = line.words.map(word => "{word.text}")
    if not words.is_empty() { expected.push((index + 1, words)) }

    parts = if line.comment is some(comment) { words + ["{comment.text}"] } else { words }

    // Without a gap, an empty line's LF would join the CR before it.
    if line.is_indented or (parts.is_empty() and text.ends_with("\r")) { text.add(line.gap.text) }
    text.add(parts.join(line.gap.text))
    if index + 1 < lines.size or has_last_ending { text.add(line.ending.text) }
  }

  found = lines_of(text).map(line => {
    (line.number, ["{line.keyword}"] + line.words.map(word => "{word}"))
  })

  expect found == expected
}
