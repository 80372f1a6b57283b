// What `print short` gives has to make sense to someone who hears nothing else.
import random
import ./abridge_model { expected_to_stay }
import ./errand { errands_in }
import ./samples { address_of, dig, opened_to }
import ./tale { Tale }
import ./words/reader { read_through }

// Each `more` can triple a passage, so one that's longer than this gets no more.
const longest_passage = 100

// A tale with a few passages, at any depth, opened widely enough to repeat each other.
fn dug_at_random(seed: Int) -> Tale {
  var rng = random.new(seed), tale = Tale.new(seed)
  for _ in 0..6 {
    depth = rng.below(16)
    passage = dig(edit rng, depth)
    for _ in 0..=rng.below(5) {
      if tale.passage(passage).size <= longest_passage { tale.deepen(passage) }
    }
  }

  tale
}

fn chosen(tale: Tale) -> List<Sentence> {
  sentences = tale.sentences()
  stays = kept(sentences, errands_in(tale))
  var told = List<Sentence>()
  for at, sentence in sentences {
    if stays[at] { told.push(sentence) }
  }

  told
}

// With only these events, each one has what it needs and starts where it does in the full tale, and
// she ends up crowned and owing nothing.
fn holds_together(told: [Sentence]) -> Bool {
  keeper = told[0].before.keeper
  var world = World.beginning(keeper)
  for sentence in told {
    if world != sentence.before or not sentence.event.can_happen(world) { return false }
    world = sentence.event.after(world)
  }

  world == World.ending(keeper)
}

// A hitch's words have her holding the tool if it delays a return, and not if it delays a loan. Its
// event doesn't ask for that, so no claim covers it.
fn hitch_suits_what_she_holds(sentence: Sentence) -> Bool {
  :step(step) | :beat(step, _) = sentence.event else return true
  :meet(:hitch(hitch, owner)) = step else return true
  sentence.before.holds(:tool_of(owner)) == (hitch.delays == :returning)
}

fn expect_sense(tale: Tale) {
  told = chosen(tale)
  expect holds_together(told)
  expect told.all(hitch_suits_what_she_holds)
  read_through(told)
}

test "the short tale holds together, by its facts and its English, at each full level" {
  set_time_limit(120s)
  expect_sense(opened_to(each(1, 2, 17), each(0..=8)))
}

test "the short tale holds together, however unevenly it's opened" (seed: Int) {
  set_time_limit(120s)
  expect_sense(dug_at_random(seed))
}

test "the short tale holds together after an act that's still folded" {
  expect_sense(opened_to(28, 6, "2.1"))
}

fn expect_as_modeled(tale: Tale) {
  sentences = tale.sentences()
  expect kept(sentences, errands_in(tale)) == expected_to_stay(sentences)
}

test "the sentences that stay are the model's, however unevenly the tale is opened" (seed: Int) {
  set_time_limit(120s)
  expect_as_modeled(dug_at_random(seed))
}

test "the sentences that stay are the model's at seven levels" {
  set_time_limit(120s)
  expect_as_modeled(opened_to(each(1, 2, 17), 7))
}

// The passage's sentences that stay, after this many `more`s with seed 1.
fn short_passage(number: Str, depth: Int = 7) -> List<Text> {
  passage = address_of(number)
  chosen(opened_to(1, depth))
    .filter(sentence => sentence.address.first_items(passage.size) == passage)
    .map(tell)
}

test "seven levels come to about 1,470 sentences" { expect chosen(opened_to(1, 7)).size == 1468 }

test "she counts to three just once in seven levels" {
  expect opened_to(1, 7).sentences().count(sentence => tell(sentence) == "She counted to three.")
    == 25
  expect short_passage("0").count(text => text == "She counted to three.") == 1
}

test "a setback in new words keeps its cure, though that's a repeat" {
  expect short_passage("3.1.2.2.2.3").first_items(2)
    == ["At that moment her fingers went numb.", "She brought her fingers back to life."]
}

test "a setback and its cure both go if both are repeats" {
  expect short_passage("3.1.2.1.3.1") == ["Then the boatwright gave the mallet a fond look."]
}

test "a trifle that's newly found is used and given up, though those are repeats" {
  expect short_passage("3.1.2.2.1.2") == [
    "She found a button among the pebbles.",
    "She did up her cuff with the new button.",
    "She made sure that the button would stay put, and left it there.",
  ]
}

test "she borrows no honey pot without the gargoyle and its cure" {
  errand = short_passage("2.1.2.2.1").join(" ")
  expect errand.contains("She persuaded the bumblebee to trust her with a honey pot.")
  expect errand.contains("A gargoyle took aim")
    and errand.contains("She gummed the gargoyle's jaws")
}

test "she is lent the comb that she has paid for" {
  loan = short_passage("2.1.1.3.1.2.2.1", 9)
  expect loan.size == 3 and loan[2].contains("the comb")
}

test "she pulls no pitiful face until she is told to have lost her voice" {
  set_time_limit(120s)
  errand = short_passage("1.2.2.1.1.2.3.3", 10).join(" ")
  (before, some(_)) = errand.cut_text("pitiful face") else panic("she pulled no face")
  expect before.contains("Her throat began to prickle. She tried a word")
}
