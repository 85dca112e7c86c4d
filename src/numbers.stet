// The whole numbers in the options that narrow the report.
must not panic

// Reads decimal digits, with a minus sign if the number is negative.
pub fn parse(text: Str) -> i32? {
  if text.starts_with("+") { return none }
  i32.of(try text.to_int())
}
