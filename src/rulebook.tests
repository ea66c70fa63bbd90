fn parse(text: Str) -> Rulebook {
  var book = Rulebook.new()
  words.each_line(text, (edit line) => {
    keyword = line.read("a keyword", word => "{word}")
    if not book.read(keyword, edit line) { fail line.mistake("not about the game") }
  })

  book
}

fn complaint(text: Str) -> Text {
  _ = parse(text) catch mistake { return mistake.message }
  "accepted"
}

test "the settings and cells make the first state" {
  start = parse("lives 5\npace 9\nseed 258\ncell a\ncell b 200").start()
  expect start.bytes == [5, 0, 0, 2, 1, 0, 9, 0, 200, 0, 0, 0, 0, 0, 0, 0]
}

test "every kind of condition and action" {
  book = parse("""
    cell a
    button up
    button down
    move down | a has 3, tens in 1 2, lives >= 1 | stop
    """)
  expect book.moves[0].event == :press(1)
  expect book.moves[0].conditions == [
    :has_bit(:cell(7), 3),
    :among(:digit(:tens), [1, 2]),
    :compare(:lives, :at_least, :number(1)),
  ]

  move = parse("cell a\nmove beat || catch,miss, a roll 6, pace -= a, stop").moves[0]
  expect move.event == :beat and move.conditions.is_empty()
  expect move.actions == [:caught, :missed, :roll(7, 6), :change(6, :subtract, :cell(7)), :stop]
}

test "nine cells fill the sixteen bytes" {
  nine = List.filled_by(9, index => "cell c{index} {index + 1}\n").join("")
  expect parse(nine).start().bytes[15] == 9
  expect complaint(nine + "cell more") == "the state's sixteen bytes have room for only 9 cells"
}

test "a move can't write the lives or the score" {
  name = each("lives", "ones")
  expect complaint("move beat || {name} = 9")
    == "expected `catch`, `miss`, `stop` or a cell, but found `{name}`"
}

test "a name has one meaning" {
  line =
    each("cell a", "cell pace", "cell tens", "cell miss", "button b", "button beat", "button end")
  expect complaint("cell a\nbutton b\n{line}").ends_with("is taken")
}

test "other mistakes" {
  expect complaint("cell 7") == "expected a name, but found `7`"
  expect complaint("lives 0") == "expected a count of lives from 1 to 255, but found `0`"
  expect complaint("move up || stop") == "expected `beat` or a button, but found `up`"
  expect complaint("move beat | pace = 1") == "expected `|`, but the line ends"
  expect complaint("move beat | pace in | stop") == "expected a value from 0 to 255, but found `|`"
  expect complaint("move beat || pace = 256").ends_with("from 0 to 255, but found `256`")
}
