// Games that roll the dice. state.tests counts the rolls themselves.
import server/scenarios
import ./main { play, with_tool }
import ./sample_designs { tiny }

// With `pace 1` this is 65,535 beats, which bring the dice back to their seed.
const whole_cycle = "1310680 end"

test "the log shows the dice take one step for each roll, even of 1" with scenarios {
  with_tool(() => {
    rules = """
      seed 2027
      button spin
      cell a
      cell b 9
      move spin |              | a roll 6, b roll 1
      move spin | a < 6, b = 0 | catch, a = 0
      """
    expect play(tiny(rules), "100 spin\n300 spin\n300 spin", "--log").lines_before("Wiring") == [
      "    100 ms  catch  03 01 00 66 8f 06 19 00 00 00 00 00 00 00 00 00",
      "    300 ms  catch catch  03 03 00 b3 43 10 19 00 00 00 00 00 00 00 00 00",
      "Game    3 catches and 0 misses in 1300 ms: score 3, 3 lives left",
      "State   03 03 00 b3 43 10 19 00 00 00 00 00 00 00 00 00",
    ]
  })
}

test "a roll of 5 gives its top number on just a fifth of the seeds" with scenarios {
  with_tool(() => {
    rules = "pace 1\ncell a\nmove beat || a roll 5\nmove beat | a = 4 | catch\nmove beat || a = 0"
    expect play(tiny(rules), whole_cycle).lines_before("Wiring") == [
      "Game    13,107 catches and 0 misses in 1310680 ms: score 3107, 3 lives left",
      "State   03 23 0c 01 00 00 01 00 00 00 00 00 00 00 00 00",
    ]
  })
}

test "a fruit machine pays on three 3s" with scenarios {
  with_tool(() => {
    machine = """
      pace 1
      cell a
      cell b
      cell c
      cell won
      move beat |                              | a roll 8, b roll 8, c roll 8
      move beat | a = 3, b = 3, c = 3, won = 0 | catch, won = 1
      move beat |                              | a = 0, b = 0, c = 0
      """
    expect play(tiny(machine), whole_cycle).lines_before("Wiring") == [
      "Game    1 catch and 0 misses in 1310680 ms: score 1, 3 lives left",
      "State   03 01 00 01 00 00 01 00 00 00 01 00 00 00 00 00",
    ]
  })
}

test "reels of 8 show three of each number" with scenarios {
  with_tool(() => {
    machine = """
      pace 1
      seed 2027
      cell a
      cell b
      cell c
      cell bit
      cell seen
      move beat |              | a roll 8, b roll 8, c roll 8
      move beat | a = b, b = c | bit = 1, bit <<= a, seen or= bit
      move beat |              | a = 0, b = 0, c = 0, bit = 0
      """
    expect play(tiny(machine), whole_cycle).line("State")
      == "State   03 00 00 eb 07 00 01 00 00 00 00 ff 00 00 00 00"
  })
}

test "reels of 16 show three of each number" with scenarios {
  with_tool(() => {
    machine = """
      pace 1
      cell a
      cell b
      cell c
      cell bit
      cell low
      cell high
      # Four rolls to a beat, so that the three start from every seed in turn.
      move beat |                      | bit roll 1, a roll 16, b roll 16, c roll 16
      move beat | a = b, b = c, a < 8  | bit = 1, bit <<= a, low or= bit
      move beat | a = b, b = c, a >= 8 | a -= 8, bit = 1, bit <<= a, high or= bit
      move beat |                      | a = 0, b = 0, c = 0, bit = 0
      """
    expect play(tiny(machine), whole_cycle).line("State")
      == "State   03 00 00 01 00 00 01 00 00 00 00 ff ff 00 00 00"
  })
}
