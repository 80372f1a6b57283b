import ../address { Address, Part }
import ../helpers { Creature, Person }
import ../samples { address_of, within_levels }
import ../sentence { whole_tale }

fn plain_words(text: Str) -> List<Text> {
  text.lower_ascii().replace(",", "").replace(".", "").words().map(word => "{word}")
}

fn expect_opener_to_suit(sentence: Sentence) {
  told = plain_words(tell(sentence))
  rest = plain_words(clause(sentence))
  expect told.last_items(rest.size) == rest

  opener = told[..told.size - rest.size]
  if opener.any(word => word is "then" | "just" | "last" and rest.has(word)) {
    panic("this echoes a word of its opener: {tell(sentence)}")
  }
}

fn expect_well_told(whole: Sentence) {
  expect_opener_to_suit(whole)
  told = [tell(whole)] + Part.all.map(part => tell(whole.part(part)))
  expect Set.of(told).size == 4
  for text in told {
    expect text[0] is 'A'..='Z' and text.ends_with(".") and text.is_ascii()
    expect not text.contains("  ") and not text.contains("..")
  }
}

fn expect_sound_words(sentence: Sentence) {
  expect_well_told(sentence)
  expect_words_to_match(sentence)
  expect_parts_to_agree(sentence)
}

test "every passage on the way down opens into three new sentences" (seed: Int, address: Address) {
  var sentence = whole_tale(seed)
  for part in address {
    expect_sound_words(sentence)
    sentence = sentence.part(part)
  }
}

test "the first sentence names the miller's daughter, at any depth" (seed: Int) {
  var sentence = whole_tale(seed)
  for _ in 0..12 {
    expect tell(sentence).contains("miller's daughter")
    sentence = sentence.part(:first)
  }
}

test "the tale goes down to the finding of a button" {
  sentences = within_levels(whole_tale(each(0..10)), 8)
  expect sentences.any(sentence => tell(sentence).contains("She found a button "))
}

// The proofs are about events. This looks for words that say something else than their event does.
fn expect_words_to_match(sentence: Sentence) {
  text = tell(sentence).lower_ascii()
  for person in Person.all {
    if text.contains(person.title) { expect person.home == sentence.before.place }
  }

  for creature in Creature.all {
    if creature.home is some(home) and text.contains(creature.title) {
      expect home == sentence.before.place
    }
  }

  match sentence.event {
    :borrow(helper) | :step(:take_loan(helper) | :give_back(helper)) =>
      expect text.contains(helper.title()) and text.contains(helper.tool())
    :beat(:take_loan(helper) | :give_back(helper), :third) => expect text.contains(helper.tool())
    :step(:find(trifle) | :part_with(trifle, _))
      | :beat(:find(trifle) | :part_with(trifle, _), :third) => expect text.contains(trifle.noun)
    :chapter(_, :walk(_, to)) | :step(:reach(:walk(_, to))) =>
      expect text.contains(to.title.lower_ascii())
    else => {}
  }
}

// The words are chosen by dice, and the parts mustn't choose differently from their whole.
fn expect_parts_to_agree(whole: Sentence) {
  (first, second, third) = whole.parts()
  for part in [first, second, third] {
    if part.event == whole.event { expect clause(part) == clause(whole) }
  }

  if whole.event is :step(:find(trifle)) {
    words = clause(whole)
    (_, some(spot)) = words.cut_text("a {trifle.noun}") else panic("she found nothing")
    expect clause(third).contains(spot)
  }
}

test "the words match the events, in enough tales to meet every helper" {
  set_time_limit(120s)
  var lenders = Set<Text>()
  for seed in 0..8 {
    for sentence in within_levels(whole_tale(seed), 7) {
      expect_sound_words(sentence)
      if sentence.event is :borrow(helper) { lenders.add(helper.title()) }
    }
  }

  expect lenders.size == Person.all.size + Creature.all.size
}

// Follows a beat down until it has had its turn at every opener.
fn expect_well_retold(beat: Sentence) {
  var retold = beat
  for _ in 0..=resumptions.size {
    expect_well_told(retold)
    (_, second, third) = retold.parts()
    retold = if second.is_retold { second } else { third }
  }
}

test "no retelling echoes a word of its opener, or reads the same as its whole" {
  set_time_limit(120s)
  var checked = Set<Text>()
  for sentence in within_levels(whole_tale(each(1, 2, 17)), 9) {
    if sentence.event is :beat(_, _) and checked.add(clause(sentence)) {
      expect_well_retold(sentence)
    }
  }

  expect checked.size > 1000
}

fn reads(seed: Int, number: Str) -> Text { tell(whole_tale(seed).descendant(address_of(number))) }

test "an opener gives way to another if the sentence has its word" {
  expect reads(1, "2.3.3.3.2.3.3") == "Presently her road ran down at last to the Grey River."
  expect reads(1, "1.1.1.2.3.3.1")
    == "As luck would have it, a shadow fell just where she wanted to look."
  expect reads(1, "2.1.1.1.3.3.1.3.2")
    == "A moment later she counted two and a half, and then three."
}

test "her second thought about a nod reads well after an opener" {
  expect reads(1, "1.1.3.3.3.2") == "She thought, on the whole, that it was."
  expect reads(1, "1.1.3.3.3.2.2") == "Then she thought, on the whole, that it was."
}
