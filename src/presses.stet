// Reads a list of button presses. Each line is a time in milliseconds and a button, as in
// `1500 left`, and the last may be `9000 end`.
import ./words { Mistake }

// The chip reads its buttons, runs the game and scans the glass once in each tick.
pub const tick_ms = 20

// With no `end`, a run goes on for this long after the last press.
const default_wait_ms = 1000

pub data Press { tick: Int, button: Size }

// A press that was out of order, or outside the run, would never be played.
pub type Script { pub readonly presses: List<Press>, pub readonly last_tick: Size }
  claim runs_until(@presses, @last_tick)

// The presses are in order, from tick 0 to `last_tick`.
spec fn runs_until(presses: [Press], last_tick: Int) -> Bool {
  every at, press in presses {
    0 <= press.tick <= last_tick and every earlier in 0..at { presses[earlier].tick <= press.tick }
  }
}

pub spec fn Script.buttons_at(self, tick: Int) -> [Size] {
  @presses.filter(press => press.tick == tick).map(press => press.button)
}

// Just the presses before `next_press` are earlier than this tick.
pub spec fn Script.starts_at(self, tick: Int, next_press: Int) -> Bool {
  0 <= next_press <= @presses.size
    and every at, press in @presses { (at < next_press) == (press.tick < tick) }
}

// Fills `buttons` with a tick's presses, and moves `next_press` past them.
pub fn Script.gather(self, tick: Int, edit next_press: Int, edit buttons: List<Size>) {
  proved require @starts_at(tick, next_press)
  claim buttons == @buttons_at(tick) and @starts_at(tick + 1, next_press)

  buttons.clear()
  while @presses.get(next_press) is some(press) and press.tick == tick {
    buttons.push(press.button)
    next_press += 1
  }
}

pub fn parse(text: Str, buttons: [Text]) -> Script fails Mistake {
  var presses = List<Press>(), latest_ms = 0, has_ended = false
  words.each_line(text, (edit line) => {
    invariant latest_ms >= 0 and runs_until(presses, latest_ms / tick_ms)

    if has_ended { fail line.mistake("nothing can come after `end`") }
    latest_ms = line.number("a time in milliseconds", latest_ms, u32.max_value())
    has_ended = line.skip("end")
    if not has_ended {
      button = line.read("one of the design's buttons", word => buttons.find_where(b => b == word))
      presses.push(Press { tick: latest_ms / tick_ms, button })
    }
  })

  end_ms = if has_ended { latest_ms } else { latest_ms + default_wait_ms }
  Script { presses, last_tick: end_ms / tick_ms }
}
