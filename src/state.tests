test "the sixteen bytes are laid out as documented" {
  var state = State.new(3, 25, 0x1234)
  state.set(15, 99)
  for _ in 0..258 { state.add_point() }
  state.lose_life()
  expect not state.count_tick()
  expect state.bytes == [2, 2, 1, 0x34, 0x12, 1, 25, 0, 0, 0, 0, 0, 0, 0, 0, 99]
}

test "the score has four digits, and then rolls over" {
  var state = State.new(1, 1, 1)
  for _ in 0..9876 { state.add_point() }
  expect Place.all.map(place => state.value(:digit(place))) == [6, 7, 8, 9]
  for _ in 9876..10_001 { state.add_point() }
  expect state.score() == 1
}

test "a beat falls once in each `pace` ticks" (pace: u8) {
  var state = State.new(1, pace, 1)
  for tick in 1..=600 { expect state.count_tick() == (tick % max(Int(pace), 1) == 0) }
}

test "the dice visit every seed, and so are fair" {
  start = State.new(1, 1, 1)
  var state = copy start, counts = [0; 4]
  for _ in 0..65_535 { counts[state.roll(4)] += 1 }
  expect counts == [16_383, 16_384, 16_384, 16_384]
  expect state == start
}

const seeds = 65_535

// Counts the seeds that give each outcome of some rolls in a row.
fn outcome_counts(sides: Sides, rolls: Int) -> List<Int> {
  var counts = List.filled(sides.pow(rolls), 0)
  for seed in 1..=seeds {
    var state = State.new(1, 1, u16(seed)), outcome = 0
    for _ in 0..rolls { outcome = outcome * sides + state.roll(sides) }
    counts[outcome] += 1
  }

  counts
}

test "no outcome of up to three rolls of up to 16 sides is impossible" {
  (rolls, sides) = (each(1..=3), each(1..=16))
  expect outcome_counts(sides, rolls).count(count => count == 0) == 0
}

test "one roll gives any two numbers equally often, or within one of that" {
  sides = each(1..=256)
  expect outcome_counts(sides, 1).all(count => seeds / sides <= count <= seeds / sides + 1)
}

test "each outcome of two rolls of up to 16 sides, or three of up to 8, is within a third of fair" {
  (rolls, most_sides) = each((2, 16), (3, 8))
  for sides in 1..=most_sides {
    counts = outcome_counts(sides, rolls)
    expect counts.all(count => 3 * (count * counts.size - seeds).abs() <= seeds)
  }
}

// The count of seeds divides by 3, so one game's spins only ever start from a third of them.
test "on any seed, three reels show every outcome up to 13 sides, and three of a kind up to 16" {
  (sides, third) = (each(1..=16), each(0..3))
  var state = State.new(1, 1, 1), shown = Set<List<u8>>()
  for _ in 0..third { _ = state.roll(1) }
  for _ in 0..seeds / 3 { shown.add(List.filled_by(3, _ => state.roll(sides))) }
  if sides <= 13 { expect shown.size == sides.pow(3) }
  for number in 0..sides { expect shown.has(List.filled(3, u8(number))) }
}

test "a roll is worked out as README.md says, and changes nothing but the dice" {
  for seed in 1..=seeds {
    var dice = seed ^ ((seed << 7) & 0xffff)
    dice ^= dice >> 9
    dice ^= (dice << 8) & 0xffff
    scrambled = (dice * 40_503) & 0xffff
    for sides in [1, 1 + seed % 256, 256] {
      var state = State.new(3, 25, u16(seed))
      expect state.roll(sides) == (scrambled * sides) >> 16
      expect state == State.new(3, 25, u16(dice))
    }
  }
}

fn relations_between(left: u8, right: u8) -> Text {
  state = State.new(left, 1, 1)
  holding =
    Relation.all.filter(relation => state.meets([:compare(:lives, relation, :number(right))]))
  holding.map(relation => relation.symbol).join(" ")
}

expect relations_between(2, 3) == "!= < <="
expect relations_between(3, 3) == "= <= >="
expect relations_between(4, 3) == "!= > >="

test "all of a list's conditions have to hold" {
  var state = State.new(3, 1, 1)
  state.set(7, 0b101)
  expect state.meets([])
  expect state.meets([:has_bit(:cell(7), 2), :among(:cell(7), [1, 5])])
  expect not state.meets([:has_bit(:cell(7), 1), :among(:cell(7), [1, 5])])
  expect not state.meets([:has_bit(:cell(7), 2), :among(:cell(7), [1, 4])])
}

test "`has` tests one bit of any byte" {
  for byte in 0..256 {
    for bit in 0..8 {
      expect State.new(1, 1, 1).meets([:has_bit(:number(u8(byte)), bit)])
        == (byte / 2.pow(bit) % 2 == 1)
    }
  }
}

test "a pace that's cut below the timer beats on the next tick" {
  var state = State.new(1, 9, 1)
  for _ in 0..5 { expect not state.count_tick() }
  state.set(pace_cell, 2)
  expect List.filled_by(4, _ => state.count_tick()) == [true, false, true, false]
}

// A designer's recorded presses only fit the game while the dice stay the same.
test "a seed always gives the same rolls" {
  var state = State.new(1, 1, 1)
  expect List.filled_by(6, _ => state.roll(100)) == [44, 1, 61, 68, 53, 35]
}
