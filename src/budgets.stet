// Reads a budget as it's written on the command line.
import settings

pub data Budget { bytes: Size }

pub Budget is Shown {
  fn text(self) -> Text { "{@bytes}" }
}

pub Budget is FromText {
  misfit = "must be a number of bytes, such as 5000 or 1.5k, with no point unless it has a "
    + "larger unit"

  fn read(text: Str) -> Budget? {
    // Some people write twenty thousand as 20.000.
    if text.has('.') and unit_size(text) == 1 { return none }
    Budget { bytes: try Size.of(try settings.SizeBase.decimal.parse_size(text)) }
  }
}

// The bytes in the unit that a size ends with, which is 1 if it names no unit. `parse_size`
// doesn't say which unit it read, so this asks it for the size of one of them: "1k" for "2.5k".
fn unit_size(text: Str) -> Int? {
  last = try text.bytes.find_last_where(byte => byte is '0'..='9' | '.')
  unit = text[last + 1..]
  settings.SizeBase.decimal.parse_size("1{unit}")
}
