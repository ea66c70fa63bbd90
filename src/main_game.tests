// How a game goes, as the log and the `Game` and `State` lines of `play` tell it.
import server/scenarios { run_command, write_file }
import ./main { play, with_tool }
import ./sample_designs { tiny }

test "play logs each catch and miss, until the game is over" with scenarios {
  with_tool(() => {
    write_file("presses", "50 swap\n150 swap\n900 end")
    log = [
      "     80 ms  catch  02 01 00 01 00 00 05 01 01 00 00 00 00 00 00 00\n",
      "    180 ms  catch  02 02 00 01 00 00 05 00 00 00 00 00 00 00 00 00\n",
      "    280 ms  miss   01 02 00 01 00 00 05 00 01 00 00 00 00 00 00 00\n",
      "    380 ms  catch  01 03 00 01 00 00 05 00 00 00 00 00 00 00 00 00\n",
      "    480 ms  miss   00 03 00 01 00 00 05 00 01 00 00 00 00 00 00 00\n",
    ].join("")
    summary = """
      Game    3 catches and 2 misses in 900 ms: score 3, game over
      State   00 03 00 01 00 00 05 00 01 00 00 00 00 00 00 00

      """
    expect run_command("play juggle presses").stdout.starts_with(summary)
    expect run_command("play juggle presses --log").stdout.starts_with(log + summary)
  })
}

test "the log has every catch and miss of a busy tick" with scenarios {
  with_tool(() => {
    rules = "button hit\nbutton drop\nmove hit || catch\nmove drop || miss"
    script = "0 hit\n1 drop\n20 hit\n20 drop\n20 hit\n20 drop\n20 hit\n20 end"
    expect play(tiny(rules), script, "--log").lines_before("State") == [
      "      0 ms  catch miss  02 01 00 01 00 01 19 00 00 00 00 00 00 00 00 00",
      "     20 ms  catch catch miss miss  00 03 00 01 00 01 19 00 00 00 00 00 00 00 00 00",
      "Game    3 catches and 3 misses in 20 ms: score 3, game over",
    ]
  })
}

test "the last life ends the game partway through a move, and the glass is still scanned"
    with scenarios {
  with_tool(() => {
    plan = """
      screen 20 20
      pins 3
      lives 2
      pace 5
      button tap
      cell n
      move tap | | catch
      move beat | | catch, miss, n += 1
      art dot
        line 5 0 0
      shape alive dot 5 9 | lives > 0
      shape over dot 15 9 | lives = 0
      """
    expected = """
           80 ms  catch miss  01 01 00 01 00 00 05 01 00 00 00 00 00 00 00 00
          180 ms  catch miss  00 02 00 01 00 00 05 01 00 00 00 00 00 00 00 00
      Game    2 catches and 2 misses in 1000 ms: score 2, game over
      State   00 02 00 01 00 00 05 01 00 00 00 00 00 00 00 00
      Wiring  2 shapes on 1 row and 2 columns, using 3 pins
      Scan    1/1 duty and 1/2 bias, from 3000 mV
      Worst   alive, with a contrast of 10.00:1
      Ghost   alive, at 0.0%

      shape  row  column  lit mV     lit  ghost mV  ghost  contrast  reached  trail ms
      alive  R1   C1        2885  100.0%       474   0.0%   10.00:1    97.4%       240
      over   R1   C2        2885  100.0%       474   0.0%   10.00:1   100.0%         0

      """
    expect play(plan, "400 tap\n1000 end\n", "--log").text == expected
  })
}

test "a press on the beat's own tick is in time, in files whose lines end with CR LF and CR"
    with scenarios {
  with_tool(() => {
    plan = """
      screen 20 20
      pins 2
      button up
      cell hand
      move up | | hand = 1
      move beat | hand = 1 | catch, hand = 0, stop # in time
      move beat | | miss
      art dot
        line 5 0 0
      shape hand dot 9 9 | hand = 1

      """
    script = "# just in time, then late\r499 up\r1000 up\r"
    expected = """
          480 ms  catch  03 01 00 01 00 00 19 00 00 00 00 00 00 00 00 00
          980 ms  miss   02 01 00 01 00 00 19 00 00 00 00 00 00 00 00 00
         1480 ms  catch  02 02 00 01 00 00 19 00 00 00 00 00 00 00 00 00
         1980 ms  miss   01 02 00 01 00 00 19 00 00 00 00 00 00 00 00 00
      Game    2 catches and 2 misses in 2000 ms: score 2, 1 life left
      State   01 02 00 01 00 01 19 00 00 00 00 00 00 00 00 00
      Wiring  1 shape on 1 row and 1 column, using 2 pins
      Scan    1/1 duty and 1/2 bias, from 3000 mV
      Worst   hand, with a contrast of 10.00:1
      Ghost   hand, at 0.0%

      shape  row  column  lit mV     lit  ghost mV  ghost  contrast  reached  trail ms
      hand   R1   C1        2885  100.0%       474   0.0%   10.00:1   100.0%       240

      """
    expect play(plan.replace("\n", "\r\n"), script, "--log").text == expected
  })
}

test "a game that keeps speeding up ends with a beat on every tick" with scenarios {
  with_tool(() => {
    printed = play(tiny("pace 10\nmove beat | | catch, pace -= 3"), "1000 end", "--log")
    beats_ms = printed.lines_before("Game").map(line => "{line.cut_text(" ms").0.trim()}")
    expect beats_ms.size == 33 and beats_ms[..6].join(" ") == "180 320 400 420 440 460"
    expect printed.lines_from("Game") == [
      "Game    33 catches and 0 misses in 1000 ms: score 33, 3 lives left",
      "State   03 21 00 01 00 00 00 00 00 00 00 00 00 00 00 00",
      "Wiring  0 shapes on 1 row and 0 columns, using 1 pin",
      "Scan    1/1 duty and 1/2 bias, from 3000 mV",
      "Worst   unknown, as no shape was both lit and unlit",
      "",
      "shape  row  column  lit mV  lit  ghost mV  ghost  contrast  reached  trail ms",
    ]
  })
}

test "later actions see a pace that has stopped at an end" with scenarios {
  with_tool(() => {
    rules = """
      pace 200
      button go
      cell sum
      cell doubled
      cell far
      cell zero 9
      cell exact
      move go | | pace += 100, sum = pace
      move go | | pace = 128, pace <<= 1, doubled = pace
      move go | | pace = 1, pace <<= 255, far = pace
      move go | | pace = 0, pace <<= 255, zero = pace
      move go | | pace = 127, pace <<= 1, exact = pace
      """
    expect play(tiny(rules), "100 go\n200 end").line("State")
      == "State   03 00 00 01 00 0b fe ff ff ff 00 fe 00 00 00 00"
  })
}

test "the designer's own cells wrap" with scenarios {
  with_tool(() => {
    rules = """
      button go
      cell down 1
      cell up 200
      cell bits 129
      move go | | down -= 3, up += 100, bits <<= 1
      """
    expect play(tiny(rules), "100 go\n200 end").line("State")
      == "State   03 00 00 01 00 0b 19 fe 2c 02 00 00 00 00 00 00"
  })
}
