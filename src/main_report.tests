// The report that `play` prints: first the shapes' figures, and then the summary that picks from
// them.
import server/scenarios { CommandResult, run_command, write_file }
import ./main { play, refusal, with_tool }
import ./sample_designs { counter, drip_design, drip_presses, every_picture, juggle, tiny }

// The cell `a` counts the beats, and `dot` is some art for the shapes that follow.
const beats_and_dot = "cell a\nmove beat || a += 1\nart dot\nline 5 0 0\n"

// Has one shape, `blink`, which is lit while the condition holds.
fn blinker(settings: Str, condition: Str) -> Text {
  tiny("{settings}\n{beats_and_dot}shape blink dot 10 10 | {condition}")
}

test "play reports each shape's contrast" with scenarios {
  with_tool(() => {
    plan = juggle + "\ncrystal 500 1500\nsupply 2000\nlag 0\nrise 20\nfall 20"
    expected = """
      Game    2 catches and 0 misses in 200 ms: score 2, 2 lives left
      State   02 02 00 01 00 01 05 00 00 00 00 00 00 00 00 00
      Wiring  5 shapes on 2 rows and 3 columns, using 5 pins
      Scan    1/2 duty and 1/2 bias, from 2000 mV
      Worst   ball0, with a contrast of 9.00:1
      Ghost   ball0, at 11.0%

      shape  row  column  lit mV     lit  ghost mV  ghost  contrast  reached  trail ms
      ball0  R1   C1        1581  100.0%       707  11.0%    9.00:1    93.7%        60
      ball1  R2   C1        1581  100.0%       707  11.0%    9.00:1    97.2%        40
      hand0  R1   C2        1581  100.0%       707  11.0%    9.00:1    94.5%        40
      hand1  R2   C2        1581  100.0%       707  11.0%    9.00:1    97.1%        60
      over   R1   C3           -       -       707  11.0%         -    11.0%         0

      """
    expect play(plan, "50 swap\n150 swap\n200 end").text == expected
  })
}

test "a digit that counts past 9 goes blank, and each of its seven shapes has a line"
    with scenarios {
  with_tool(() => {
    plan = "screen 30 40\npins 20\ncell n 9\nmove beat | | n += 1\ndigit d n 5 5 24\n"
    expected = """
      Game    0 catches and 0 misses in 1500 ms: score 0, 3 lives left
      State   03 00 00 01 00 01 19 0c 00 00 00 00 00 00 00 00
      Wiring  7 shapes on 2 rows and 4 columns, using 6 pins
      Scan    1/2 duty and 1/2 bias, from 2622 mV
      Worst   d.f, with a contrast of 9.69:1
      Ghost   d.a, at 0.0%

      shape  row  column  lit mV     lit  ghost mV  ghost  contrast  reached  trail ms
      d.a    R1   C1        2009  100.0%       972   0.0%   10.00:1   100.0%       240
      d.b    R2   C1        2052  100.0%       879   0.0%   10.00:1   100.0%       240
      d.c    R1   C2        2009  100.0%       972   0.0%   10.00:1   100.0%       240
      d.d    R2   C2        2052  100.0%       879   0.0%   10.00:1   100.0%       240
      d.e    R1   C3           -       -       972   0.0%         -     0.0%         0
      d.f    R2   C3        1966   99.6%       879   0.0%    9.69:1    99.6%       240
      d.g    R1   C4        2009  100.0%       972   0.0%   10.00:1   100.0%       240

      """
    expect play(plan, "1500 end\n", "--pins 6").text == expected
  })
}

test "--supply takes the place of the design's or the trimmed supply" with scenarios {
  with_tool(() => {
    write_file("game", counter + each("supply 9000", ""))
    write_file("presses", every_picture)
    expected = """
      Game    0 catches and 0 misses in 3400 ms: score 0, 3 lives left
      State   03 00 00 01 00 01 0a 11 00 00 00 00 00 00 00 00
      Wiring  4 shapes on 2 rows and 2 columns, using 4 pins
      Scan    1/2 duty and 1/2 bias, from 2400 mV
      Worst   s1, with a contrast of 5.16:1
      Ghost   s0, at 0.0%

      shape  row  column  lit mV    lit  ghost mV  ghost  contrast  reached  trail ms
      s0     R1   C1        1839  93.0%       889   0.0%    6.15:1    91.7%       200
      s1     R2   C1        1800  89.6%       967   0.0%    5.16:1    95.7%       240
      s2     R1   C2        1839  93.0%       889   0.0%    6.15:1    93.0%       240
      s3     R2   C2        1800  89.6%       967   0.0%    5.16:1    95.8%       240

      """
    expect run_command("play game presses --supply 2401") == CommandResult { stdout: expected }
    expect run_command("play game presses --supply 0").stdout.contains("from 0 mV")
    expect run_command("play game presses --supply 65535").stdout.contains("from 65534 mV")
    expect run_command("play game presses --supply 65536")
      == refusal(2, "--supply must be from 0 to 65535 (see --help)")
  })
}

test "a supply too weak to tell lit from unlit is played, and its contrast shown" with scenarios {
  with_tool(() => {
    expect play(blinker("supply 2", "a has 0"), "2000 end").lines_from("Scan") == [
      "Scan    1/1 duty and 1/2 bias, from 2 mV",
      "Worst   blink, with a contrast of 1.00:1",
      "Ghost   blink, at 0.0%",
      "",
      "shape  row  column  lit mV   lit  ghost mV  ghost  contrast  reached  trail ms",
      "blink  R1   C1           1  0.0%         0   0.0%    1.00:1     0.0%         0",
    ]
  })
}

test "with a rise and fall of 20, a crystal goes half of its way in each tick" with scenarios {
  with_tool(() => {
    expect play(blinker("rise 20\nfall 20\npace 5", "a = 1"), "400 end").lines_from("Worst") == [
      "Worst   blink, with a contrast of 10.00:1",
      "Ghost   blink, at 0.0%",
      "",
      "shape  row  column  lit mV     lit  ghost mV  ghost  contrast  reached  trail ms",
      "blink  R1   C1        2885  100.0%       474   0.0%   10.00:1    96.8%        60",
    ]
  })
}

test "Ghost names the darkest ghost, even of a shape that's never lit" with scenarios {
  with_tool(() => {
    plan = """
      screen 40 20
      pins 4
      lag 30
      cell a
      move beat | | a += 1
      art dot
        line 9 0 0
      shape ball dot 5 10 | a has 0
      shape alarm dot 15 10 | lives = 0
      shape hand dot 25 10 | a has 1
      shape logo dot 35 10
      """
    expected = """
      Game    0 catches and 0 misses in 3000 ms: score 0, 3 lives left
      State   03 00 00 01 00 01 19 06 00 00 00 00 00 00 00 00
      Wiring  4 shapes on 2 rows and 2 columns, using 4 pins
      Scan    1/2 duty and 1/2 bias, from 2622 mV
      Worst   ball, with a contrast of 7.20:1
      Ghost   alarm, at 18.7%

      shape  row  column  lit mV    lit  ghost mV  ghost  contrast  reached  trail ms
      ball   R1   C1        1877  95.8%      1056   0.9%    7.20:1    95.8%       240
      alarm  R2   C1           -      -      1277  18.7%         -    18.7%        60
      hand   R1   C2        1877  95.8%      1056   0.9%    7.20:1    95.8%       240
      logo   R2   C2        1734  82.5%         -      -         -   100.0%         0

      """
    expect play(plan, "3000 end").text == expected
  })
}

test "Faint ends the summary of Drip on a slow crystal, and not on its own" with scenarios {
  with_tool(() => {
    (setting, faint) =
      each(("", ""), ("rise 3000", "Faint   plink3, which reached 12.5% and not 96.8%\n"))
    expect play(drip_design + setting, drip_presses).text
      .contains("Ghost   drop1b, at 9.4%\n{faint}\n")
  })
}

test "a run that ends too soon has a Faint line, and one with nothing unlit has no Ghost"
    with scenarios {
  with_tool(() => {
    plan = tiny("art dot\nline 5 0 0\nshape logo dot 10 10")
    expect play(plan, "20 end").lines_from("Worst") == [
      "Worst   unknown, as no shape was both lit and unlit",
      "Faint   logo, which reached 55.5% and not 100.0%",
      "",
      "shape  row  column  lit mV     lit  ghost mV  ghost  contrast  reached  trail ms",
      "logo   R1   C1        2885  100.0%         -      -         -    55.5%         0",
    ]
  })
}

test "a shape is faint at 10.1 points short, and not at 10.0" with scenarios {
  with_tool(() => {
    (settings, reached, faint) = each(
      ("rise 60\npace 8", "90.0%", ""),
      ("rise 43\npace 6", "89.9%", "Faint   blink, which reached 89.9% and not 100.0%\n"),
    )
    printed = play(blinker(settings, "a = 1"), "1000 end")
    expect printed.lines_after("Worst").join("\n") == """
      Ghost   blink, at 0.0%
      {faint}
      shape  row  column  lit mV     lit  ghost mV  ghost  contrast  reached  trail ms
      blink  R1   C1        2885  100.0%       474   0.0%   10.00:1    {reached}       240
      """
  })
}

test "the first shape wins a tie for Ghost or Faint" with scenarios {
  with_tool(() => {
    shapes = """
      shape never dot 5 10 | lives = 0
      shape long dot 15 10 | a in 1 2 3
      shape brief dot 25 10 | a = 2
      shape twin dot 35 10 | a = 1
      """
    plan = tiny("rise 1000\npace 10\n{beats_and_dot}{shapes}")
    expect play(plan, "1200 end", "--pins 5").lines_from("Worst") == [
      "Worst   long, with a contrast of 10.00:1",
      "Ghost   never, at 0.0%",
      "Faint   brief, which reached 18.0% and not 100.0%",
      "",
      "shape  row  column  lit mV     lit  ghost mV  ghost  contrast  reached  trail ms",
      "never  R1   C1           -       -       474   0.0%         -     0.0%         0",
      "long   R1   C2        2885  100.0%       474   0.0%   10.00:1    44.9%       160",
      "brief  R1   C3        2885  100.0%       474   0.0%   10.00:1    18.0%        60",
      "twin   R1   C4        2885  100.0%       474   0.0%   10.00:1    18.0%        60",
    ]
  })
}
