// The stills that `play` prints, and the film that it saves.
import server/scenarios { read_file, read_file_bytes, run_command, write_file }
import ./gif_reader
import ./main { play, refusal, with_tool }
import ./sample_designs { juggle }

// This glass has no ghosts, and a crystal goes half of its way in each tick.
const halving_juggle = juggle + "\ncrystal 800 1500\nsupply 2000\nlag 0\nrise 20\nfall 20"

// At 80 ms, the left block goes out and the flipped one comes on.
const blocks = """
  screen 12 2
  pins 3
  rise 0
  fall 20
  pace 5
  cell n
  move beat | | n = 1
  art block
    fill 0 0  2 0  2 2  0 2
  shape left block 0 0 | n = 0
  shape right block 6 0 flip | n = 1
  print green block 9 0
  """

test "stills show the ball fading from one side as it darkens on the other" with scenarios {
  with_tool(() => {
    write_file("juggle", halving_juggle)
    write_file("presses", "200 end")
    stills = run_command("play juggle presses --still 119 --still 60 --still 80").stdout.lines()
    expect stills[..9] == [
      "At 60 ms", "%%", "%%::",
      "At 80 ms", "==  ++", "%%..  ..",
      "At 100 ms", "::  ##", "%%..  ::",
    ]
    expect run_command("play juggle presses --still 220")
      == refusal(2, "a --still is after the end of the run")
  })
}

test "stills come before the report, and show scenery and flipped art" with scenarios {
  with_tool(() => {
    expected = """
      At 60 ms
      @@       --
      At 80 ms
      ++  @@   --
      Game    0 catches and 0 misses in 200 ms: score 0, 3 lives left
      State   03 00 00 01 00 01 05 01 00 00 00 00 00 00 00 00
      Wiring  2 shapes on 1 row and 2 columns, using 3 pins
      Scan    1/1 duty and 1/2 bias, from 3000 mV
      Worst   left, with a contrast of 10.00:1
      Ghost   left, at 0.0%

      shape  row  column  lit mV     lit  ghost mV  ghost  contrast  reached  trail ms
      left   R1   C1        2885  100.0%       474   0.0%   10.00:1   100.0%        60
      right  R1   C2        2885  100.0%       474   0.0%   10.00:1   100.0%         0

      """
    expect play(blocks, "200 end\n", "--still 99 --still 60").text == expected
  })
}

test "a still can be of the run's last tick" with scenarios {
  with_tool(() => {
    write_file("presses", "200 end")
    expect run_command("play juggle presses --still 219").stdout.starts_with("At 200 ms\n")
  })
}

test "a still can't be of the tick after the last" with scenarios {
  with_tool(() => {
    write_file("blocks", blocks)
    write_file("presses", "200 end\n")
    expect run_command("play blocks presses --still 220")
      == refusal(2, "a --still is after the end of the run")
  })
}

test "the film has each tick's shades" with scenarios {
  with_tool(() => {
    write_file("juggle", halving_juggle)
    write_file("presses", "100 end")
    without_film = run_command("play juggle presses --still 60")
    expect run_command("play juggle presses --still 60 --film out.gif") == without_film
    frames = gif_reader.frames(read_file_bytes("out.gif") else panic("the film was saved"))

    // These are the two places of the ball, in 35ths of black.
    expect frames.map(frame => frame.pixels[0]) == [18, 26, 31, 33, 16, 8]
    expect frames.map(frame => frame.pixels[4]) == [0, 0, 0, 0, 18, 26]
    expect frames.all(frame => frame.delay_cs == 2)
  })
}

test "a film that can't be saved" with scenarios {
  with_tool(() => {
    write_file("presses", "100 end")
    input = each("juggle", "./presses")
    expect run_command("play juggle presses --film {input}")
      == refusal(2, "--film would overwrite an input")
    expect read_file("juggle") == juggle and read_file("presses") == "100 end"
    expect run_command("play juggle presses --film no/out.gif")
      == refusal(3, "no/out.gif: no such file or folder")
  })
}
