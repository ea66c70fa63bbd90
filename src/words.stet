// Reads the lines of a design or of a list of presses, a word at a time. A bar or a comma is a word
// by itself, and # starts a comment.

pub data Mistake { line: Int, message: Text }

pub Mistake is Shown {
  fn text(self) -> Text { "line {@line}: {@message}" }
}

pub type Words { line: Int, items: List<Text>, at: Size = 0 }

// A line may end with LF, CR LF or CR. This makes them all LF.
fn with_plain_endings(text: Str) -> Text { text.replace("\r\n", "\n").replace("\r", "\n") }

pub fn line_count(text: Str) -> Size { with_plain_endings(text).lines().size }

// Calls `read` for each line that has a word, and fails if it leaves any unread.
pub fn each_line(text: Str, read: fn(edit Words) fails Mistake) fails Mistake {
  plain = with_plain_endings(text.trim_prefix("\u{feff}"))
  for index, line in plain.lines() {
    (content, _) = line.cut('#')
    spaced = content.replace("|", " | ").replace(",", " , ")
    var words = Words { line: index + 1, items: spaced.words().map(word => "{word}") }
    if words.items.is_empty() { continue }
    read(edit words)
    if words.peek() is not none { fail words.expected("the end of the line") }
  }
}

pub fn Words.mistake(self, message: Str) -> Mistake { Mistake { line: @line, message } }

pub fn Words.expected(self, what: Str) -> Mistake {
  found = @peek() else return @mistake("expected {what}, but the line ends")
  @mistake("expected {what}, but found `{found}`")
}

pub fn Words.peek(self) -> Str? { (try @items.get(@at))[..] }

pub fn Words.advance(edit self) { @at += 1 }

// Moves past the next word if it's this one.
pub fn Words.skip(edit self, word: Str) -> Bool {
  is_next = @peek() == word
  if is_next { @advance() }
  is_next
}

pub fn Words.need(edit self, word: Str) fails Mistake {
  if not @skip(word) { fail @expected("`{word}`") }
}

// Reads the next word as what `meaning` makes of it, which is none if it isn't `what`.
pub fn Words.read<T: Owned>(edit self, what: Str, meaning: fn(Str) -> T?) -> T fails Mistake {
  word = @peek() else fail @expected(what)
  value = meaning(word) else fail @expected(what)
  @advance()
  value
}

pub fn Words.number(edit self, what: Str, low: Int, high: Int) -> Int fails Mistake {
  claim if succeeds { low <= result <= high }

  number = @peek()?.to_int() else fail @expected("{what} from {low} to {high}")
  if number < low or number > high { fail @expected("{what} from {low} to {high}") }
  @advance()
  number
}

pub fn Words.has_number_next(self) -> Bool { @peek()?.to_int() is not none }

fn is_name(word: Str) -> Bool {
  word.get(0) is some(first)
    and first.is_letter()
    and word.bytes.all(byte => byte.is_letter() or byte.is_digit() or byte == '_')
}

// Reads a name that's being declared.
pub fn Words.new_name(edit self, is_taken: fn(Str) -> Bool) -> Text fails Mistake {
  name = @read("a name", word => if is_name(word) { "{word}" } else { none })
  if is_taken(name) { fail @mistake("the name `{name}` is taken") }
  name
}
