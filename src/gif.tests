import random
import ./gif_reader { Frame, frames }

const six = Area { right: 3, bottom: 2 }

test "frames read back, and a still picture is one long frame" {
  var film = Film.new(six, [Color { red: 1, green: 2, blue: 3 }])
  film.add([0, 0, 0, 0, 0, 0], Area {}, 2)
  film.add([0, 0, 0, 0, 7, 0], Area { left: 1, top: 1, right: 3, bottom: 2 }, 2)
  start = film.take_ready()
  film.add([0, 0, 0, 0, 7, 0], Area {}, 2)
  film.add([9, 0, 0, 0, 0, 0], six, 2)
  expect start[13..17] == [1, 2, 3, 0]
  expect frames(start + film.finish()) == [
    Frame { pixels: [0, 0, 0, 0, 0, 0], delay_cs: 2 },
    Frame { pixels: [0, 0, 0, 0, 7, 0], delay_cs: 4 },
    Frame { pixels: [9, 0, 0, 0, 0, 0], delay_cs: 2 },
  ]
}

test "a pause that's too long for one frame takes two" {
  var film = Film.new(six, [])
  for _ in 0..40_000 { film.add([1, 2, 3, 4, 5, 6], Area {}, 2) }
  read_back = frames(film.finish())
  expect read_back.map(frame => frame.delay_cs) == [65_534, 14_466]
  expect read_back[1].pixels == [1, 2, 3, 4, 5, 6]
}

test "a frame of many blocks" {
  var rng = random.new(1), film = Film.new(Area { right: 50, bottom: 40 }, [])
  noise = List.filled_by(2000, _ => u8(rng.below(255)))
  film.add(noise, Area {}, 2)
  expect frames(film.finish()) == [Frame { pixels: noise, delay_cs: 2 }]
}
