// Returns each line's number and words.
fn read_all(text: Str) -> List<(Int, List<Text>)> {
  var lines = List<(Int, List<Text>)>()
  each_line(text, (edit line) => {
    lines.push((line.line, line.items))
    while line.peek() is not none { line.advance() }
  })

  lines
}

data Line { word_count: Int where 0 <= it <= 3, has_comment: Bool }

test "every word outside a comment is read on its own line, however the lines end" (
  lines: List<Line>,
) {
  ending = each("\n", "\r\n", "\r")
  var text = "", expected = List<(Int, List<Text>)>()
  for at, line in lines {
    items = List.filled_by(line.word_count, number => "w{number}")
    text.add(items.join(" ") + (if line.has_comment { "# a, b" } else { "" }) + ending)
    if not items.is_empty() { expected.push((at + 1, items)) }
  }

  expect read_all(text) == expected
}
