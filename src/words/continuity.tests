// The English of one sentence mustn't contradict the English of another.
import ../address { Address }
import ../tale { Tale }
import ./telling { tell }

fn at(number: Str) -> Address {
  address.parse(number) else panic("that isn't a sentence's number")
}

// The words of a passage, once it's opened this many more levels.
fn passage(number: Str, levels: Int = 0, seed: Int = 1) -> Text {
  var tale = Tale.new(seed)
  for _ in 0..levels { tale.deepen(at(number)) }
  tale.passage(at(number)).map(tell).join(" ")
}

test "she finds nothing in the wizard's study once she has fled from it" {
  expect passage("2.3.3.2").contains("banister")
  expect not passage("2.3.3.3.2.1.1.2.1").contains("inkwell")
}
