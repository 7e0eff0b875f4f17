// Reads a time, but won't round a short one. std's parsers drop whatever is finer than a
// nanosecond, so they can't tell 1.0001us from 1us.
import time

pub type Reading =
  | time(Duration)  // exact if it's short, and otherwise rounded down to the microsecond
  | too_fine        // short, and not a whole number of microseconds
  | not_a_time

// One of a time's numbers, as 1ms2.5us has two, with its unit in nanoseconds.
data Term { whole: Int, decimals: List<u8>, unit: Int }

data Sum { rounded_down: Duration, is_whole_micros: Bool }

// Takes any word. std says whether it's a time, and only a short one has its digits added up here.
pub fn parse(word: Str) -> Reading {
  rough = time.parse_duration(word) else return :not_a_time
  if not is_short(rough) { return :time(rough) }

  // std rounds each term down, so a time can look short and not be: 0.9999995ms0.0006us is over
  // 1ms.
  sum = add_up(terms_in(word))
  if is_short(sum.rounded_down) and not sum.is_whole_micros { return :too_fine }
  :time(sum.rounded_down)
}

fn is_short(duration: Duration) -> Bool { 0s <= duration < 1ms }

fn add_up(terms: [Term]) -> Sum {
  // This is long multiplication, from the last decimal place to the first.
  var carry = 0, is_whole_nanos = true
  for place in reverse 0..(terms.map(term => term.decimals.size).max() else 0) {
    for term in terms {
      if term.decimals.get(place) is some(digit) { carry += Int(digit - '0') * term.unit }
    }

    if carry % 10 != 0 { is_whole_nanos = false }
    carry /= 10
  }

  nanos = carry + terms.sum(term => term.whole * term.unit)
  Sum { rounded_down: 1us * (nanos / 1000), is_whole_micros: is_whole_nanos and nanos % 1000 == 0 }
}

fn is_in_number(byte: u8) -> Bool { byte.is_digit() or byte == '.' }

fn terms_in(word: Str) -> List<Term> {
  runs = word.bytes.chunks_by(is_in_number).list()
  var terms = List<Term>()
  for index in 0..runs.size - 1 {
    if not is_in_number(runs[index][0]) { continue }
    (digits, decimals) = runs[index].cut('.')
    var whole = 0
    for digit in digits { whole = whole * 10 + Int(digit - '0') }
    terms.push(Term { whole, decimals: decimals else [], unit: nanos_in(runs[index + 1]) })
  }

  terms
}

// ISO 8601's units are the usual ones in capitals, with a T after the days.
fn nanos_in(unit: [u8]) -> Int {
  name = unit.utf8_lossy().trim_suffix("T").lower_ascii()
  one = time.parse_duration("1{name}") else panic("the time that has this unit was valid")
  if one == 0s { 1 } else { one.micros() * 1000 }  // Only a nanosecond rounds down to nothing.
}
