import ./address { Address }
import ./samples { opened_at, opened_to }

test "prose has every word of the tale in order, and fits the page" (
  seed: Int,
  opened: List<Address>,
) {
  tale = opened_at(seed, opened)
  lines = prose(tale.sentences())
  expect lines.all(line => line.size <= 78)
  expect lines.filter(line => line != "").join(" ") == tale.sentences().map(tell).join(" ")
}

test "a tale that's open four levels deep has a paragraph for each chapter" {
  expect prose(opened_to(1, 4).sentences()).count(line => line == "") == 8
}

fn split_paragraphs(lines: [Text]) -> List<Text> {
  lines.join("\n").split_text("\n\n").map(paragraph => paragraph.replace("\n", " "))
}

test "short prose is what's left of each of prose's paragraphs, and an empty one goes" {
  tale = opened_to(each(1, 2, 17), 8)
  sentences = tale.sentences()
  kept = abridge.kept(sentences, errands_in(tale))

  var expected = List<Text>(), at = 0, emptied = 0
  for paragraph in split_paragraphs(prose(sentences)) {
    var unread = "{paragraph} ", left = List<Text>()
    while unread != "" {
      text = tell(sentences[at])
      unread = unread.strip_prefix("{text} ") else panic("the paragraph doesn't go on that way")
      if kept[at] { left.push(text) }
      at += 1
    }

    if left.is_empty() { emptied += 1 } else { expected += wrap(left.join(" "), 78) + [""] }
  }

  expect emptied > 0
  expect short_prose(tale) + [""] == expected
}

test "a gap at the end of the tale leaves no blank line" {
  sentences = opened_to(1, 4).sentences()
  expect paragraphs(sentences, at => at < 9) == prose(sentences[..9])
}
