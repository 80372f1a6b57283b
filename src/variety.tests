// How varied the tale is, at the depths where most readers stop.
import ./samples { a_seed_for_each_plot, opened_to }
import ./sentence { Sentence }
import ./troubles { Trouble }
import ./words/telling { tell }

const openers = [
  "then ",
  "a moment later ",
  "after that, ",
  "at last ",
  "presently ",
  "just then ",
  "as luck would have it, ",
  "at that moment ",
  "of all things, ",
  "but ",
  "this is a tale of the miller's daughter, and it began when ",
]

fn without_opener(sentence: Sentence) -> Text {
  text = tell(sentence).lower_ascii()
  opener = openers.first_where(words => text.starts_with(words)) else return text
  text.trim_prefix(opener)
}

fn count_different(sentences: [Sentence]) -> Int { Set.of(sentences.map(without_opener)).size }

fn struck(sentences: [Sentence]) -> List<Trouble> {
  sentences.filter_map(sentence => if sentence.event is :step(:meet(trouble)) {
    trouble
  } else {
    none
  })
}

fn expect_five_varied_levels(seed: Int) {
  sentences = opened_to(seed, 5).sentences()
  troubles = struck(sentences)
  expect Set.of(troubles).size == troubles.size
  expect count_different(sentences) >= 220

  for chapter in opened_to(seed, 2).sentences() {
    place = chapter.before.place
    there = struck(sentences.filter(sentence => sentence.before.place == place))
    expect there.count(trouble => trouble is :mishap(mishap) and mishap.place == place) >= 2
  }
}

test "five levels have no setback twice, few sentences alike, and each place's own mishaps" (
  seed: Int,
) {
  expect_five_varied_levels(seed)
}

test "five levels are as varied in each of the 180 plots" {
  for seed in a_seed_for_each_plot() { expect_five_varied_levels(seed) }
}

test "a thousand sentences differ at seven levels" {
  expect count_different(opened_to(each(1, 2, 17), 7).sentences()) >= 1000
}

test "deeper down, each place's mishaps keep turning up among the snags" {
  seed = each(1, 2, 17)
  sentences = opened_to(seed, each(8, 9)).sentences()
  for chapter in opened_to(seed, 2).sentences() {
    there = struck(sentences.filter(sentence => sentence.before.place == chapter.before.place))
    expect there.any(trouble => trouble is :mishap(_)) and there.any(trouble => trouble is :snag(_))
  }
}
