import ../address { Address, Part }
import ../sentence { whole_tale }

fn expect_well_told(whole: Sentence) {
  told = [tell(whole)] + Part.all.map(part => tell(whole.part(part)))
  expect Set.of(told).size == 4
  for text in told {
    expect text[0] is 'A'..='Z' and text.ends_with(".") and text.is_ascii()
    expect not text.contains("  ") and not text.contains("..")
  }
}

test "every passage on the way down opens into three new sentences" (seed: Int, address: Address) {
  var sentence = whole_tale(seed)
  for part in address {
    expect_well_told(sentence)
    sentence = sentence.part(part)
  }
}

test "the first sentence names the miller's daughter, at any depth" (seed: Int) {
  var sentence = whole_tale(seed)
  for _ in 0..12 {
    expect tell(sentence).contains("miller's daughter")
    sentence = sentence.part(:first)
  }
}

// Whether some sentence at most this many levels down says so.
fn leads_to(sentence: Sentence, words: Str, levels: Int) -> Bool {
  tell(sentence).contains(words)
    or (levels > 0 and Part.all.any(part => leads_to(sentence.part(part), words, levels - 1)))
}

test "the tale goes down to the finding of a button" {
  expect leads_to(whole_tale(each(0..10)), "She found a button ", 8)
}
