// Lets a test find the parts of a report or a rating by their labels and headings. Each has a
// summary whose lines begin with a label, then a blank line, and then a table.

pub data Printout { text: Text }

pub fn Printout.lines(self) -> List<Text> { @text.lines().map(line => "{line}") }

fn Printout.position(self, label: Str) -> Int {
  @text.lines().find_where(line => line.starts_with("{label} ")) else panic("no line has the label")
}

fn Printout.blank_position(self) -> Int {
  @text.lines().find("") else panic("a blank line ends the summary")
}

pub fn Printout.line(self, label: Str) -> Text { @lines()[@position(label)] }

pub fn Printout.lines_before(self, label: Str) -> List<Text> { @lines()[..@position(label)] }

pub fn Printout.lines_from(self, label: Str) -> List<Text> { @lines()[@position(label)..] }

pub fn Printout.lines_after(self, label: Str) -> List<Text> { @lines()[@position(label) + 1..] }

// Stops at the blank line, where `lines_after` goes on through the table.
pub fn Printout.summary_after(self, label: Str) -> List<Text> {
  @lines()[@position(label) + 1..@blank_position()]
}

// Returns each line below the table's headings, as its cells by heading.
pub fn Printout.rows(self) -> List<Map<Text, Text>> {
  listing = @lines()[@blank_position() + 1..].map(line => cells(line))
  headings = listing[0]
  listing[1..].map(row => {
    expect row.size == headings.size
    Map.of_pairs(List.filled_by(row.size, at => (headings[at], row[at])))
  })
}

// A heading can have one space in it, and columns are at least two apart.
fn cells(line: Str) -> List<Text> {
  line.split_text("  ").map(cell => "{cell.trim()}").filter(cell => cell != "")
}
