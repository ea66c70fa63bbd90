// The stills that `play` prints, and the film that it saves.
import server/scenarios { read_file, read_file_bytes, run_command, write_file }
import ./gif_reader
import ./main { refusal, with_tool }
import ./sample_designs { juggle }

// This glass has no ghosts, and a crystal goes half of its way in each tick.
const halving_juggle = juggle + "\ncrystal 800 1500\nsupply 2000\nlag 0\nrise 20\nfall 20"

test "stills show the ball fading from one side as it darkens on the other" with scenarios {
  with_tool(() => {
    write_file("juggle", halving_juggle)
    write_file("presses", "200 end")
    stills = run_command("play juggle presses --still 119 --still 60 --still 80").stdout.lines()
    expect stills[..9] == [
      "At 60 ms", "%%", "%%::",
      "At 80 ms", "==  ++", "%%..  ..",
      "At 100 ms", "::  ##", "%%..  ::",
    ]
    expect run_command("play juggle presses --still 220")
      == refusal(2, "a --still is after the end of the run")
  })
}

test "a still can be of the run's last tick" with scenarios {
  with_tool(() => {
    write_file("presses", "200 end")
    expect run_command("play juggle presses --still 219").stdout.starts_with("At 200 ms\n")
  })
}

test "the film has each tick's shades" with scenarios {
  with_tool(() => {
    write_file("juggle", halving_juggle)
    write_file("presses", "100 end")
    without_film = run_command("play juggle presses --still 60")
    expect run_command("play juggle presses --still 60 --film out.gif") == without_film
    frames = gif_reader.frames(read_file_bytes("out.gif") else panic("the film was saved"))

    // These are the two places of the ball, in 35ths of black.
    expect frames.map(frame => frame.pixels[0]) == [18, 26, 31, 33, 16, 8]
    expect frames.map(frame => frame.pixels[4]) == [0, 0, 0, 0, 18, 26]
    expect frames.all(frame => frame.delay_cs == 2)
  })
}

test "a film that can't be saved" with scenarios {
  with_tool(() => {
    write_file("presses", "100 end")
    input = each("juggle", "./presses")
    expect run_command("play juggle presses --film {input}")
      == refusal(2, "--film would overwrite an input")
    expect read_file("juggle") == juggle and read_file("presses") == "100 end"
    expect run_command("play juggle presses --film no/out.gif")
      == refusal(3, "no/out.gif: no such file or folder")
  })
}
