// Reads one whole number as it was typed.

pub fn parse_count(text: Str) -> Size? { Size.of(try text.trim().parse_digits(10)) }

// A total may be written as 1,200, but "5,4" isn't one.
pub fn parse_total(text: Str) -> Size? {
  count = try parse_count(text.replace(",", ""))
  if text.has(',') and text.trim() != count.with_commas() { none } else { count }
}

// A number is read as it was written.
pub proof fn numbers_read_back(count: Size) {
  claim parse_count("{count}") == count
  claim parse_total("{count}") == count
}

test "a total may have commas" (count: Size) { expect parse_total(count.with_commas()) == count }

expect parse_total(" 1,200 ") == 1200 and parse_total("5,4") is none and parse_total("-3") is none
