// Reads the contrast that a designer asks for with `--want`.
import ./report

pub data Want { hundredths: Int } where 100 <= hundredths <= 1000

pub Want is Shown {
  fn text(self) -> Text { report.hundredths_text(@hundredths) }
}

// A Decimal would also take 1e1 and 5.370.
pub Want is FromText {
  misfit = "must be from 1 to 10, with up to two decimals"

  fn read(text: Str) -> Want? {
    (whole, after_point) = text.cut('.')
    decimals = after_point else "0"
    if whole.is_empty() or not (1 <= decimals.size <= 2) { return none }
    hundredths = try "{whole}{decimals.pad_end(2, '0')}".parse_digits(10)
    if 100 <= hundredths <= 1000 { Want { hundredths: Int(hundredths) } } else { none }
  }
}
