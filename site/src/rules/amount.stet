// Exact numbers, read as old systems print them: 1,234.50 or $12, and 12-, (12) or 12CR for a
// credit.
import ./currency

const max_places = 6
const max_whole_digits = 18
const million = 1_000_000

type Places = Int where 0 <= it <= max_places

// `places` is how many decimals were printed, so that 4.50 isn't written back as 4.5.
pub type Amount { pub readonly millionths: i128, places: Places }

pub const zero = Amount { millionths: 0, places: 0 }

pub fn parse(printed: Str) -> Amount? {
  (unsigned, is_negative) = without_sign(currency.stripped(printed))
  (whole, after_point) = currency.stripped(unsigned).cut('.')
  fraction = after_point else ""
  if whole.is_empty() and fraction.is_empty() { return none }

  places = try Places.of(fraction.size)
  units = try parse_whole(whole)
  size = i128(units) * million + try fraction.pad_end(max_places, fill: '0').parse_digits(10)
  Amount { millionths: if is_negative { -size } else { size }, places }
}

fn without_sign(text: Str) -> (Str, Bool) {
  if text.strip_prefix("-") is some(rest) { return (rest, true) }
  if text.strip_suffix("-") is some(rest) { return (rest, true) }
  if text.strip_suffix("CR") is some(rest) { return (rest, true) }
  if text.strip_prefix("(")?.strip_suffix(")") is some(rest) { return (rest, true) }

  (text.trim_prefix("+"), false)
}

// Commas have to fall every three digits. Otherwise 1,50 would be read as a hundred and fifty.
fn parse_whole(text: Str) -> Int? {
  if text.is_empty() { return 0 }
  groups = text.split_text(",")
  if groups.size > 1 and not 1 <= groups[0].size <= 3 { return none }
  if groups[1..].any(group => group.size != 3) { return none }

  digits = text.replace(",", "")
  if digits.size > max_whole_digits { none } else { digits.parse_digits(10) }
}

pub fn Amount.plus(self, other: Amount) -> Amount {
  Amount { millionths: @millionths + other.millionths, places: max(@places, other.places) }
}

pub fn Amount.minus(self, other: Amount) -> Amount {
  Amount { millionths: @millionths - other.millionths, places: max(@places, other.places) }
}

pub fn Amount.equals(self, other: Amount) -> Bool { @millionths == other.millionths }

// As a spreadsheet reads it: -1234.50.
pub fn Amount.plain(self) -> Text {
  sign = if @millionths < 0 { "-" } else { "" }
  size = @millionths.abs()
  fraction = Int(size % million).zero_pad(max_places)
  if @places == 0 { return "{sign}{size / million}" }

  "{sign}{size / million}.{fraction[..@places]}"
}

// As a person reads it: -1,234.50.
pub fn Amount.grouped(self) -> Text { @plain().with_commas() }
