// Reads a short time with no rounding. std's parsers drop whatever is finer than a nanosecond, so
// they can't tell 1.0001us from 1us.
import time

pub data ExactTime { rounded_down: Duration, is_whole_micros: Bool }

// One of a time's numbers, as 1ms2.5us has two, with its unit in nanoseconds.
data Term { whole: Int, decimals: List<u8>, unit: Int }

// The word has to be one that `time.parse_duration` reads as less than a second.
pub fn parse(word: Str) -> ExactTime {
  terms = terms_in(word)

  // This is long multiplication, from the last decimal place to the first.
  var carry = 0, is_whole_nanos = true
  for place in reverse 0..(terms.map(term => term.decimals.size).max() else 0) {
    for term in terms {
      if term.decimals.get(place) is some(digit) { carry += Int(digit - '0') * term.unit }
    }

    if carry % 10 != 0 { is_whole_nanos = false }
    carry /= 10
  }

  nanos = carry + terms.sum(term => term.whole * term.unit)
  ExactTime {
    rounded_down: 1us * (nanos / 1000),
    is_whole_micros: is_whole_nanos and nanos % 1000 == 0,
  }
}

fn is_in_number(byte: u8) -> Bool { byte.is_digit() or byte == '.' }

fn terms_in(word: Str) -> List<Term> {
  runs = word.bytes.chunks_by(is_in_number).list()
  var terms = List<Term>()
  for index in 0..runs.size - 1 {
    if not is_in_number(runs[index][0]) { continue }
    (digits, decimals) = runs[index].cut('.')
    var whole = 0
    for digit in digits { whole = whole * 10 + Int(digit - '0') }
    terms.push(Term { whole, decimals: decimals else [], unit: nanos_in(runs[index + 1]) })
  }

  terms
}

// ISO 8601's units are the usual ones in capitals, with a T after the days.
fn nanos_in(unit: [u8]) -> Int {
  name = unit.utf8_lossy().trim_suffix("T").lower_ascii()
  one = time.parse_duration("1{name}") else panic("the time that has this unit was valid")
  if one == 0s { 1 } else { one.micros() * 1000 }  // Only a nanosecond rounds down to nothing.
}
