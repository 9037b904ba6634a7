// Writes the numbers in a result.

// Has three significant digits or more. A figure that's shown beside others also has enough to give
// two digits of `span`, the range that they cover, so that 1000.12 and 1000.34 don't look alike.
pub fn figure(value: F64, span: F64 = 0.0) -> Text {
  if value == 0.0 { return "0" }
  if value < 0.0 { return "−{figure(-value, span: span)}" }
  if not value.is_finite() { return "∞" }

  // A span that's below a float's last digits comes from rounding.
  power = power_of(value)
  digits = if span > value * 1e-14 and span.is_finite() {
    max(3, power - power_of(span) + 2)
  } else {
    3
  }

  if -7 < power < 15 { return value.to_fixed(max(0, digits - 1 - power)) }
  (whole, exponent) = decimal(value)
  "{F64.from_decimal(whole, exponent - power).to_fixed(digits - 1)}e{power}".replace("-", "−")
}

fn decimal(value: F64) -> (Int, Int) { value.decimal_digits() else panic("it's finite") }

// The power of ten of a positive number's first digit.
fn power_of(value: F64) -> Int {
  (whole, exponent) = decimal(value)
  exponent + "{whole}".size - 1
}

pub fn span_of(values: [F64]) -> F64 { (values.max() else 0.0) - (values.min() else 0.0) }

pub fn p_figure(p: F64) -> Text {
  if p < 0.001 { "p < 0.001" } else { "p = {figure(p)}" }
}

pub fn freedom_figure(freedom: F64) -> Text {
  if freedom == freedom.floor() { freedom.to_fixed(0) } else { figure(freedom) }
}

test "a figure has three significant digits, whatever its size" {
  values = [22.0, -8.909, 0.027, 0.00254, 123456.7, 0.000001234, -1.234e-9, 6.022e23, 0.0, -0.0]
  expect values.map(it => figure(it)).join(" ")
    == "22.0 −8.91 0.0270 0.00254 123457 0.00000123 −1.23e−9 6.02e23 0 0"
}

test "figures that are close have the digits to tell them apart" {
  expect figure(313.545, span: 8.909) == "313.5" and figure(1000.123, span: 0.22) == "1000.12"
  expect figure(0.15, span: 3e-17) == "0.150" and figure(0.0123, span: 500.0) == "0.0123"
}

test "any figure reads back to within half of its third digit" (value: F64, span: F64) {
  if not value.is_finite() or value.abs() > 1e308 { return }
  back = figure(value, span: span).replace("−", "-").to_float() else panic("it's a number")
  expect (back - value).abs() <= value.abs() * 0.00501
}

expect p_figure(0.00099) == "p < 0.001" and p_figure(0.001) == "p = 0.00100"
expect freedom_figure(10.0) == "10" and freedom_figure(1.742) == "1.74"
