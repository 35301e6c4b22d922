fn plain(printed: Str) -> Text? { parse(printed)?.plain() }
fn amount(printed: Str) -> Amount { parse(printed) else panic("that isn't an amount") }

expect plain("1,234.50") == "1234.50"
expect plain("$ 12") == "12"
expect plain(".085") == "0.085"
expect plain("0.00-") == "0.00"
expect amount("1234567.5-").grouped() == "-1,234,567.5"

test "a credit is negative, however it's printed" {
  expect plain(each("-4.50", "4.50-", "(4.50)", "4.50CR", "4.50 CR", "-$4.50", "$-4.50", "($4.50)"))
    == "-4.50"
}

test "what might be misread isn't read at all" {
  expect plain(
    each(
      "",
      "-",
      ".",
      "1,50",
      ",500",
      "1234,567",
      "1.234,50",
      "12 34",
      "--1",
      "-1-",
      "1.2.3",
      "12EA",
      "1.1234567",
      "1234567890123456789",
    )
  ) is none
}

test "sums are exact" {
  expect amount("0.1").plus(amount("0.20")).plain() == "0.30"
  expect amount("999999999999999999.99").plus(amount(".01")).plain() == "1000000000000000000.00"
  expect amount("5").equals(amount("5.00"))
}

test "what's written reads back" (cents: i32) {
  written = Amount { millionths: i128(cents) * 10_000, places: 2 }
  expect parse(written.plain()) == written and parse(written.grouped()) == written
}

type Whole = Int where 0 <= it < 1_000_000_000_000_000_000
type Decimals = Int where 0 <= it <= 6

test "an amount is exported with the digits and the sign that were printed" (
  whole: Whole,
  fraction: u32,
  decimals: Decimals,
) {
  after_point = (Int(fraction) % 1_000_000).zero_pad(6)
  digits = if decimals == 0 { "{whole}" } else { "{whole}.{after_point[..decimals]}" }
  credit = if digits.char_list().any(c => '1' <= c <= '9') { "-{digits}" } else { digits }
  printed = each("", "$") + each(digits, digits.with_commas())
  expect plain(printed) == digits
  for signed in ["-{printed}", "{printed}-", "({printed})", "{printed}CR"] {
    expect plain(signed) == credit
  }
}
