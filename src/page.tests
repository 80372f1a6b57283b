import ./address { Address }
import ./tale { Tale }

test "prose has every word of the tale in order, and fits the page" (
  seed: Int,
  opened: List<Address>,
) {
  var tale = Tale.new(seed)
  for passage in opened { tale.open(passage) }

  lines = prose(tale.sentences())
  expect lines.all(line => line.size <= 78)
  expect lines.filter(line => line != "").join(" ") == tale.sentences().map(tell).join(" ")
}

test "a tale that's open four levels deep has a paragraph for each chapter" {
  var tale = Tale.new(1)
  for _ in 0..4 { tale.deepen([]) }
  expect prose(tale.sentences()).count(line => line == "") == 8
}
