// Which sentences `print short` tells: each first telling, and the repeats that those depend on.
part abridge_proofs

import ./events { Event }
import ./sentence { Sentence }
import ./troubles { Remedy, remedy_count }
import ./words/telling { tell }
import ./world { World }

pub spec fn is_whole_tale(sentences: [Sentence]) -> Bool {
  sentences.size > 0
    and follow_on(sentences)
    and sentences[sentences.size - 1].after() == World.ending(sentences[0].before.keeper)
}

spec fn follow_on(sentences: [Sentence]) -> Bool {
  every at, sentence in sentences { sentence.before == full_world(sentences, at) }
}

// What's true after the first `count` sentences. With no sentences at all, any thief will do.
spec fn full_world(sentences: [Sentence], count: Int) -> World {
  if 0 < count <= sentences.size { return sentences[count - 1].after() }
  World.beginning(sentences.first()?.before.keeper else :wizard)
}

// The same for a listener, who hears only those that stay.
spec fn heard_world(sentences: [Sentence], stays: [Bool], count: Int) -> World {
  if not (0 < count <= min(sentences.size, stays.size)) { return full_world(sentences, 0) }

  before = heard_world(sentences, stays, count - 1)
  if stays[count - 1] { sentences[count - 1].event.after(before) } else { before }
}

// Says of each sentence whether it stays.
pub fn kept(sentences: [Sentence]) -> List<Bool> {
  proved require is_whole_tale(sentences)

  claim result.size == sentences.size
  claim every at, text in sentences.map(tell) { result[at] or sentences.map(tell)[..at].has(text) }

  // Before each of these, a listener knows just what `facts` says, so nothing is left unexplained.
  claim every at, sentence in sentences {
    if result[at] { heard_world(sentences, result, at) == sentence.before }
  }

  // With only these, each has what it needs, and she ends up crowned and owing nothing.
  claim every at, sentence in sentences {
    if result[at] {
      sentence.event.can_happen(heard_world(sentences, result, at))
    }
  }

  claim heard_world(sentences, result, sentences.size) == World.ending(sentences[0].before.keeper)

  // A repeated gesture always goes.
  claim every at, sentence in sentences {
    if result[at] and sentence.event is :step(:pause(_)) | :beat(:pause(_), _) {
      not sentences.map(tell)[..at].has(sentences.map(tell)[at])
    }
  }

  is_first = first_tellings(sentences.map(tell))
  var stays = List.filled_by(sentences.size, at => is_first[at] or moves_on(sentences[at]))

  // Troubles go first, since a cure that stays needs its remedy in hand.
  keep_both_ends(edit stays, sentences, :facing)
  spec cured = stays
  keep_both_ends(edit stays, sentences, :holding)
  proof troubles_keep_their_ends(sentences, cured, stays)
  prove every at, sentence in sentences {
    if stays[at] { sentence.event.can_happen(heard_world(sentences, stays, at)) }
  } by {
    has_what_it_needs(sentences, stays, at)
  }

  proof ends_crowned(sentences, stays)
  stays
}

fn first_tellings(texts: [Text]) -> List<Bool> {
  claim result.size == texts.size
  claim every at, text in texts { result[at] == not texts[..at].has(text) }

  var told = Set<Text>(), is_first = List<Bool>()
  for at, text in texts {
    invariant every other: Text { told.has(other) == texts[..at].has(other) }

    is_first.push(told.add(text))
  }

  is_first
}

// She or the crown is somewhere new, which all that follows depends on.
fn moves_on(sentence: Sentence) -> Bool {
  after = sentence.after()
  after.place != sentence.before.place or after.crown != sentence.before.crown
}

// A stretch of the tale in which she faces the trouble that a remedy is for, or holds that remedy.
type Spell = facing | holding

// A remedy's index in a World.
type Slot = Int where 0 <= it < remedy_count

fn Spell.is_running(self, slot: Slot, world: World) -> Bool {
  match self {
    :facing => world.troubles[slot] is not none
    :holding => world.in_hand[slot]
  }
}

// The remedy whose spell the event may begin, end or rely on.
fn Spell.slot_in(self, event: Event) -> Slot? {
  remedy = try match self {
    :facing => troubling(event)
    :holding => handled(event)
  }

  remedy.index()
}

fn troubling(event: Event) -> Remedy? {
  :overcome(trouble)
    | :step(:meet(trouble) | :remedy(trouble))
    | :beat(:meet(trouble) | :remedy(trouble), _) = event else return none
  trouble.remedy()
}

fn handled(event: Event) -> Remedy? {
  if event is :borrow(owner) { return :tool_of(owner) }

  :step(step) | :beat(step, _) = event else return none
  match step {
    :take_loan(owner) | :give_back(owner) | :meet(:hitch(_, owner)) => :tool_of(owner)
    :find(trifle) | :part_with(trifle, _) => :trifle(trifle)
    :remedy(trouble) => trouble.remedy()
    :meet(_) | :reach(_) | :pause(_) => none
  }
}

// If any sentence of a spell stays, then so do the ones that begin and end it.
fn keep_both_ends(edit stays: List<Bool>, sentences: [Sentence], spell: Spell) {
  proved require stays.size == sentences.size and follow_on(sentences)

  claim spell.adds_only_ends(sentences, old stays, stays)
  claim spell.has_both_ends(sentences, stays, sentences.size)

  var beginnings = [0; remedy_count]
  for at, sentence in sentences {
    invariant spell.has_both_ends(sentences, stays, at)
    invariant every slot: Slot {
      if spell.is_running(slot, full_world(sentences, at)) {
        beginnings[slot] == spell.beginning(slot, sentences, at)
      }
    }

    proof changes_only_its_slot(spell, sentence)
    slot = spell.slot_in(sentence.event) else continue
    if not spell.is_running(slot, sentence.before) { beginnings[slot] = at }
    beginning = beginnings[slot]
    spec before = stays
    if stays[at] { stays[beginning] = true }
    if stays[beginning] and not spell.is_running(slot, sentence.after()) { stays[at] = true }
    proof one_more(spell, sentences, before, stays, at, slot)
  }
}
