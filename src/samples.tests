// The ways in which tests choose the tales and the sentences that they check.
import random
import ./address { Address, Part }
import ./events { Event }
import ./places { Keeper }
import ./sentence { Sentence, whole_tale }
import ./tale { Tale }

pub fn address_of(number: Str) -> Address {
  address.parse(number) else panic("that isn't a sentence's number")
}

// The tale after this many `more`s, of all of it or of one passage.
pub fn opened_to(seed: Int, levels: Int, passage: Str = "0") -> Tale {
  var tale = Tale.new(seed)
  for _ in 0..levels { tale.deepen(address_of(passage)) }
  tale
}

pub fn opened_at(seed: Int, addresses: [Address]) -> Tale {
  var tale = Tale.new(seed)
  for address in addresses { tale.open(address) }
  tale
}

// The sentence and all those that are at most this many levels below it, each before its parts.
pub fn within_levels(top: Sentence, levels: Int) -> List<Sentence> {
  var sentences = List<Sentence>()
  add_levels(edit sentences, top, levels)
  sentences
}

fn add_levels(edit sentences: List<Sentence>, top: Sentence, levels: Int) {
  sentences.push(top)
  if levels == 0 { return }

  (first, second, third) = top.parts()
  for part in [first, second, third] { add_levels(edit sentences, part, levels - 1) }
}

expect within_levels(whole_tale(1), 2).map(sentence => address.format(sentence.address)).join(" ")
  == "0 1 1.1 1.2 1.3 2 2.1 2.2 2.3 3 3.1 3.2 3.3"

// There are three thieves, and 5 * 4 * 3 ways to choose her three lands.
pub fn a_seed_for_each_plot() -> List<Int> {
  var plots = Set<(Keeper, Event)>(), seeds = List<Int>()
  for seed in 0..3000 {
    whole = whole_tale(seed)
    if plots.add((whole.before.keeper, whole.event)) { seeds.push(seed) }
  }

  expect seeds.size == 180
  seeds
}

// This favors middle parts. A cure is one, so that's where errands nest and troubles pile up.
pub fn dig(edit rng: random.Rng, depth: Int) -> Address {
  parts = [Part.first, :second, :second, :third]
  List.filled_by(depth, _ => parts[rng.below(parts.size)])
}
