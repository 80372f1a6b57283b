// How varied the tale is, at the depths where most readers stop.
import ./events { Event }
import ./places { Keeper, Place }
import ./sentence { Sentence, whole_tale }
import ./tale { Tale }
import ./troubles { Trouble }
import ./words/telling { tell }

fn level(seed: Int, depth: Int) -> List<Sentence> {
  var tale = Tale.new(seed)
  for _ in 0..depth { tale.deepen([]) }
  tale.sentences()
}

const openers = [
  "then ",
  "a moment later ",
  "after that, ",
  "at last ",
  "presently ",
  "just then ",
  "as luck would have it, ",
  "at that moment ",
  "of all things, ",
  "but ",
  "this is a tale of the miller's daughter, and it began when ",
]

fn without_opener(sentence: Sentence) -> Text {
  text = tell(sentence).lower_ascii()
  opener = openers.first_where(words => text.starts_with(words)) else return text
  text.trim_prefix(opener)
}

fn count_different(sentences: [Sentence]) -> Int { Set.of(sentences.map(without_opener)).size }

fn struck(sentences: [Sentence]) -> List<Trouble> {
  sentences.filter_map(sentence => if sentence.event is :step(:meet(trouble)) {
    trouble
  } else {
    none
  })
}

fn expect_five_varied_levels(seed: Int) {
  sentences = level(seed, 5)
  troubles = struck(sentences)
  expect Set.of(troubles).size == troubles.size
  expect count_different(sentences) >= 220

  for chapter in level(seed, 2) {
    place = chapter.before.place
    there = struck(sentences.filter(sentence => sentence.before.place == place))
    expect there.count(trouble => trouble is :mishap(mishap) and mishap.place == place) >= 2
  }
}

test "five levels have no setback twice, few sentences alike, and each place's own mishaps" (
  seed: Int,
) {
  expect_five_varied_levels(seed)
}

test "five levels are as varied in each of the 180 plots" {
  var plots = Set<(Keeper, Event)>()
  for seed in 0..3000 {
    whole = whole_tale(seed)
    plot = (whole.before.keeper, whole.event)
    if not plots.has(plot) { expect_five_varied_levels(seed) }
    plots.add(plot)
  }

  expect plots.size == 180
}

test "a thousand sentences differ at seven levels" {
  expect count_different(level(each(1, 2, 17), 7)) >= 1000
}

test "deeper down, each place's mishaps keep turning up among the snags" {
  seed = each(1, 2, 17)
  sentences = level(seed, each(8, 9))
  for chapter in level(seed, 2) {
    there = struck(sentences.filter(sentence => sentence.before.place == chapter.before.place))
    expect there.any(trouble => trouble is :mishap(_)) and there.any(trouble => trouble is :snag(_))
  }
}
