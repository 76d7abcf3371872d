// How numbers and names are written.
import ./series { Estimate }
import ./tally { Measure }

// `plain` gives whole numbers of bytes and files, for scripts.
pub type Style = rounded | plain

const size_units: List<Text> = [" B", " KiB", " MiB", " GiB", " TiB", " PiB", " EiB"]
const count_units: List<Text> = ["", "k", "M", "G", "T"]

data Unit { size: F64, suffix: Text, places: Int } where 0 <= places <= 2

// Returns the unit that shows this amount with about three digits.
fn unit_for(amount: F64, measure: Measure, style: Style) -> Unit {
  if style is :plain { return Unit { size: 1.0, suffix: "", places: 0 } }

  (base, suffixes) = if measure is :files { (1000.0, count_units) } else { (1024.0, size_units) }
  var size = 1.0, index = 0
  while amount >= size * base and index + 1 < suffixes.size {
    size *= base
    index += 1
  }

  places = if index == 0 or amount >= 100.0 * size {
    0
  } else if amount >= 10.0 * size {
    1
  } else {
    2
  }

  Unit { size, suffix: suffixes[index], places }
}

type Rounding = down | nearest | up

fn Unit.digits(self, amount: F64, rounding: Rounding) -> Text {
  scale = 10.0.powi(@places)
  steps = amount / @size * scale
  whole_steps = match rounding {
    :down => steps.floor()
    :nearest => steps.round()
    :up => steps.ceil()
  }

  (whole_steps / scale).to_fixed(@places)
}

pub fn amount(value: F64, measure: Measure, style: Style) -> Text {
  unit = unit_for(value, measure, style)
  unit.digits(value, :nearest) + unit.suffix
}

// The range is in the estimate's unit, and is rounded outward so that it never looks narrower.
pub fn with_range(estimate: Estimate, measure: Measure, style: Style) -> Text {
  unit = unit_for(estimate.value, measure, style)
  high = estimate.high.map(high => unit.digits(high, :up)) else "?"
  "{amount(estimate.value, measure, style)} ({unit.digits(estimate.low, :down)}-{high})"
}

pub fn duration(elapsed: Duration) -> Text {
  seconds = elapsed.seconds()
  if seconds < 60 { return "{seconds}s" }
  if seconds < 3600 { return "{seconds / 60}m{(seconds % 60).zero_pad(2)}s" }
  "{seconds / 3600}h{(seconds / 60 % 60).zero_pad(2)}m"
}

// Escapes whatever isn't UTF-8 or would affect a terminal, so that a name can't forge a line.
pub fn name(bytes: [u8]) -> Text {
  var text = "", at = 0
  while at < bytes.size {
    if bytes.decode_char(at) is some((char, size)) and not is_escaped(char) {
      text.push_char(char)
      at += size
    } else {
      text.add("\\x{Int(bytes[at]).hex(2)}")
      at += 1
    }
  }

  text
}

fn is_escaped(char: Char) -> Bool { char < ' ' or char == '\\' or char.is_unsafe_to_print() }
