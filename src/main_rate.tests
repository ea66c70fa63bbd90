// What `rate` prints and refuses.
import server/scenarios { run_command, write_file }
import ./main { play, rate, refusal, with_tool }
import ./sample_designs { counter, digit_row, every_picture }

test "rate needs only a design" with scenarios {
  with_tool(() => {
    expect rate(digit_row(1, "pins 6")).lines() == [
      "Wiring  7 shapes on 2 rows and 4 columns, using 6 pins",
      "Scan    1/2 duty and 1/2 bias, from 2622 mV",
      "Rated   lit 99.6%, ghost 0.9%, contrast 9.62:1",
      "",
      "pins  rows  columns  supply mV     lit  ghost  contrast",
      "   6     2        4       2656   99.9%   1.4%    9.85:1",
      "   8     1        7       2080  100.0%   0.0%   10.00:1",
    ]
  })
}

test "a rating with a sagging battery" with scenarios {
  with_tool(() => {
    expect rate(digit_row(8, "pins 18"), "--sag 10 --ghost 25 --want 5.48").lines() == [
      "Wiring  56 shapes on 4 rows and 14 columns, using 18 pins",
      "Scan    1/4 duty and 1/3 bias, from 3294 mV",
      "Rated   lit 71.1%, ghost 9.4%, contrast 2.74:1",
      "Fewest  18 pins, from 3672 mV",
      "",
      "pins  rows  columns  supply mV     lit  ghost  contrast",
      "  15     7        8       4212   68.7%  24.8%    2.39:1",
      "  16     6       10       3765   74.2%  24.9%    2.75:1",
      "  17     5       12       3726   82.8%  24.9%    3.59:1",
      "  18     4       14       3672   92.6%  24.9%    5.48:1",
      "  22     3       19       3498   98.3%  20.8%    8.12:1",
      "  30     2       28       2892   99.3%   7.2%    9.34:1",
      "  57     1       56       2312  100.0%   0.0%   10.00:1",
    ]
  })
}

test "a rating on other pins and another supply" with scenarios {
  with_tool(() => {
    plan = digit_row(2, "pins 20\ncrystal 900 2400\nlag 30\nsupply 3000")
    expect rate(plan, "--pins 8 --supply 4901 --sag 20 --ghost 0 --want 9.6").lines() == [
      "Wiring  14 shapes on 3 rows and 5 columns, using 8 pins",
      "Scan    1/3 duty and 1/3 bias, from 4899 mV",
      "Rated   lit 93.7%, ghost 91.3%, contrast 1.77:1",
      "Fewest  none",
      "",
      "pins  rows  columns  supply mV    lit  ghost  contrast",
      "   8     3        5          0   0.0%   0.0%    1.00:1",
      "   9     2        7          0   0.0%   0.0%    1.00:1",
      "  15     1       14       3318  99.4%   0.0%    9.53:1",
    ]
  })
}

test "a rating covers pictures that the conditions rule out" with scenarios {
  with_tool(() => {
    plan = """
      screen 40 20
      pins 4
      art dot
        line 5 0 0
      shape always dot 10 10
      shape never dot 20 10 | lives = 9
      shape also dot 30 10
      shape nor dot 35 10 | lives = 8
      lag 20
      """
    expect rate(plan, "--want 10").lines() == [
      "Wiring  4 shapes on 2 rows and 2 columns, using 4 pins",
      "Scan    1/2 duty and 1/2 bias, from 2622 mV",
      "Rated   lit 94.2%, ghost 7.8%, contrast 6.11:1",
      "Fewest  5 pins, from 2170 mV",
      "",
      "pins  rows  columns  supply mV     lit  ghost  contrast",
      "   4     2        2       2674   96.6%   9.9%    6.98:1",
      "   5     1        4       2170  100.0%   0.0%   10.00:1",
    ]
  })
}

test "a run that shows every picture has the rating's figures in its second row" with scenarios {
  with_tool(() => {
    options = "--supply {each(0, 2401, 3000, 4500)}"
    plan = counter + "lag {each(0, 10, 49)}"
    row = play(plan, every_picture, options).rows()[1]
    expect row["shape"] == "s1"
    expect rate(plan, options).line("Rated")
      == "Rated   lit {row["lit"]}, ghost {row["ghost"]}, contrast {row["contrast"]}"
  })
}

test "a sag starts from the supply as it's rounded" with scenarios {
  with_tool(() => {
    plan = digit_row(8, "pins 18\ncrystal 10 60")
    expect rate(plan, "--supply 101 --sag 3") == rate(plan, "--supply 99 --sag 3")
    expect rate(plan, "--supply 98 --sag 3") == rate(plan, "--supply 96 --sag 3")

    // 96% of 99 mV rounds down to 93, where 96% of 101 would round down to 96.
    lit_at = ["101 --sag 4", "93", "96"].map(supply => {
      "{rate(plan, "--supply {supply}").line("Rated").cut(',').0}"
    })

    expect lit_at[0] == lit_at[1] and lit_at[0] != lit_at[2]
  })
}

test "Fewest names the first line with at least the wanted contrast" with scenarios {
  with_tool(() => {
    (want, fewest) = each(
      ("1", "15 pins, from 4212 mV"),
      ("5.47", "18 pins, from 3672 mV"),
      ("5.49", "22 pins, from 3498 mV"),
      ("10.00", "57 pins, from 2312 mV"),
    )
    rated = rate(digit_row(8, "pins 18"), "--sag 10 --ghost 25 --want {want}")
    expect rated.summary_after("Rated") == ["Fewest  {fewest}"]
  })
}

test "the table is the same whatever pins and supply are given" with scenarios {
  with_tool(() => {
    (settings, options) =
      each(("pins 99\nsupply 1", ""), ("pins 2", "--pins 15"), ("pins 18", "--supply 65535"))
    expect rate(digit_row(8, settings), "{options} --sag 5").lines_after("Rated")
      == rate(digit_row(8, "pins 18"), "--sag 5").lines_after("Rated")
  })
}

test "each line of the table is rated the same when it's asked for" with scenarios {
  with_tool(() => {
    plan = digit_row(8, "pins 18\ncrystal 900 2400\nlag 30")
    options = each("--sag 0 --ghost 100", "--sag 7 --ghost 40", "--sag 50 --ghost 0")
    for row in rate(plan, options).rows() {
      rated = rate(plan, "{options} --pins {row["pins"]} --supply {row["supply mV"]}")
      expect rated.line("Wiring").contains("on {row["rows"]} row")
      expect rated.line("Wiring").contains("and {row["columns"]} columns")
      expect rated.line("Scan").ends_with("from {row["supply mV"]} mV")
      expect rated.line("Rated")
        == "Rated   lit {row["lit"]}, ghost {row["ghost"]}, contrast {row["contrast"]}"
    }
  })
}

test "rate refuses what wire does, and a design with no shapes" with scenarios {
  with_tool(() => {
    write_file("bad", "\npins 1")
    write_file("digits", digit_row(8, "pins 18"))
    for arguments in ["bad", "nothing", "digits --pins 14", "juggle --pins 1"] {
      refused = run_command("wire {arguments}")
      expect refused.exit_code != 0 and run_command("rate {arguments}") == refused
    }

    write_file("blank", "screen 20 20\npins 2\n")
    expect run_command("rate blank") == refusal(1, "the design has no shapes to rate")
  })
}

test "rate names an option that's malformed or out of range" with scenarios {
  with_tool(() => {
    (option, values) = each(
      ("--supply", "-1 65536 3.3 x"),
      ("--sag", "-1 51 2.5 10%"),
      ("--ghost", "-1 101 9.5 x"),
      ("--want", "-1 0.99 10.01 5.375 x"),
    )
    for value in values.words() {
      run = run_command("rate juggle {option} {value}")
      expect run.exit_code == 2 and run.stdout == "" and run.stderr.contains(option)
    }
  })
}
