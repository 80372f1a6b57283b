// How a reader names a sentence: 2.1 is the first part of the second part of the whole tale.

pub table Part | number: Int {
  first        | 1
  second       | 2
  third        | 3
}

// The whole tale's address is empty, and is written 0.
pub type Address = List<Part>

// A passage counts as being within itself.
pub spec fn is_within(inner: [Part], outer: [Part]) -> Bool {
  outer.size == 0 or (inner.size > 0 and inner[0] == outer[0] and is_within(inner[1..], outer[1..]))
}

// The first passage is over before the second begins.
pub spec fn precedes(a: [Part], b: [Part]) -> Bool {
  if a.size == 0 or b.size == 0 { return false }
  if a[0] == b[0] { precedes(a[1..], b[1..]) } else { a[0].number < b[0].number }
}

// Reads "0", "2.1", or "21" for short.
pub fn parse(text: Str) -> Address? {
  var address = List<Part>()
  if text == "0" { return address }

  for digits in text.split('.') {
    if digits.is_empty() { return none }
    for digit in digits.bytes {
      address.push(match digit {
        '1' => :first
        '2' => :second
        '3' => :third
        else => return none
      })
    }
  }

  address
}

pub fn format(address: [Part]) -> Text {
  if address.is_empty() { "0" } else { address.map(part => "{part.number}").join(".") }
}

expect parse("21") == parse("2.1")
expect format([:second, :first]) == "2.1"
expect parse(each("", ".", "1.", ".1", "1..2", "4", "0.1", "00", "-1", "one")) is none

test "an address reads back as it was written" (address: Address) {
  expect parse(format(address)) == address
}
