// Which pages the user has chosen, by `--pages` and `--counts`.
import ./commands { Page }
import ./numbers
import ./spec/typesetting

// An option that wasn't given passes every page.
pub data PageChoice { ranges: List<PageRange>? = none, counts: CountPattern? = none }

// Places in the file, counted from 1, with both ends included. With no `last`, it has no end.
pub data PageRange { first: i32, last: i32? }

// What each of TeX's counts has to be, or none if any will do.
pub type CountPattern = [i32?; 10]

// `number` is the page's place in the file.
pub fn PageChoice.includes(self, number: Int, page: Page) -> Bool {
  claim result == typesetting.chooses(self, number, page)

  if @ranges is some(ranges) and not ranges.any(range => range.includes(number)) { return false }
  pattern = @counts else return true
  for index, wanted in pattern {
    if wanted is some(count) and count != page.counts[index] { return false }
  }

  true
}

fn PageRange.includes(self, number: Int) -> Bool {
  if @last is some(last) { @first <= number <= last } else { @first <= number }
}

// Whether this is `--pages none`, and not just a choice that no page happens to pass.
pub fn PageChoice.is_no_pages(self) -> Bool { @ranges is some(ranges) and ranges.is_empty() }

// Reads a list such as "2,5-7,40-", or "none".
pub fn parse_ranges(text: Str) -> List<PageRange>? {
  var ranges = List<PageRange>()
  if text == "none" { return ranges }
  for item in text.split(',') { ranges.push(try parse_range(item)) }
  ranges
}

fn parse_range(text: Str) -> PageRange? {
  (first_text, last_text) = text.cut('-')
  first = try numbers.parse(first_text)
  if first < 1 { return none }
  if last_text == "" { return PageRange { first, last: none } }
  last = try numbers.parse(last_text else first_text)
  if last < first { return none }
  PageRange { first, last }
}

// Reads a pattern such as "3.*.-1".
pub fn parse_counts(text: Str) -> CountPattern? {
  var pattern: CountPattern = [none; 10]
  fields = text.split('.').list()
  if fields.size > pattern.size { return none }
  for index, field in fields {
    if field != "*" { pattern[index] = try numbers.parse(field) }
  }

  pattern
}
