const two_buttons: List<Text> = ["left", "right"]

fn complaint(text: Str) -> Text {
  _ = parse(text, two_buttons) catch mistake { return "{mistake}" }
  "accepted"
}

test "a press falls in the tick that holds its time" {
  script = parse("\u{feff}0 left\r\n\n19 right  # both at once\n\t20 left\n20 end", two_buttons)
  expect script.presses.map(press => (press.tick, press.button)) == [(0, 0), (0, 1), (1, 0)]
  expect script.last_tick == 1
}

test "with no end, a run lasts a second longer than its presses" {
  expect parse("", two_buttons) == Script { presses: [], last_tick: 50 }
  expect parse("500 left", two_buttons).last_tick == 75
}

test "mistakes name their line" {
  expect complaint("50 left\n\n49 left")
    == "line 3: expected a time in milliseconds from 50 to 4294967295, but found `49`"
  expect complaint("4294967296 end")
    == "line 1: expected a time in milliseconds from 0 to 4294967295, but found `4294967296`"
  expect complaint("5 up") == "line 1: expected one of the design's buttons, but found `up`"
  expect complaint("5") == "line 1: expected one of the design's buttons, but the line ends"
  expect complaint("5 left,right") == "line 1: expected the end of the line, but found `,`"
  expect complaint("5 end\n6 left") == "line 2: nothing can come after `end`"
}

test "a comment doesn't swallow the presses after it when lines end with a bare CR" {
  expect parse("# A good game\r20 left\r40 end\r", two_buttons)
    == Script { presses: [Press { tick: 1, button: 0 }], last_tick: 2 }
}
