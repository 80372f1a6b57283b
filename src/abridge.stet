// Which sentences `print short` tells: each first telling, and the repeats that those depend on.
import ./events { Event }
import ./sentence { Sentence }
import ./troubles { Remedy, remedy_count }
import ./words/telling { tell }
import ./world { World }

// Says of each sentence whether it stays.
pub fn kept(sentences: [Sentence]) -> List<Bool> {
  claim result.size == sentences.size
  claim every at, text in sentences.map(tell) { result[at] or sentences.map(tell)[..at].has(text) }

  var stays = first_tellings(sentences.map(tell))

  // Troubles go first, since a cure that stays needs its remedy in hand.
  keep_both_ends(edit stays, sentences, :facing)
  keep_both_ends(edit stays, sentences, :holding)
  stays
}

fn first_tellings(texts: [Text]) -> List<Bool> {
  claim result.size == texts.size
  claim every at, text in texts { result[at] == not texts[..at].has(text) }

  var told = Set<Text>(), is_first = List<Bool>()
  for at, text in texts {
    invariant every other: Text { told.has(other) == texts[..at].has(other) }
    invariant is_first.size == at
    invariant every done in 0..at { is_first[done] == not texts[..done].has(texts[done]) }

    is_first.push(told.add(text))
  }

  is_first
}

// A stretch of the tale in which she faces the trouble that a remedy is for, or holds that remedy.
// Her journeys and the crown need no such care, since each of their sentences has words of its own.
type Spell = facing | holding

fn Spell.is_running(self, remedy: Remedy, world: World) -> Bool {
  match self {
    :facing => world.trouble_needing(remedy) is not none
    :holding => world.holds(remedy)
  }
}

// The remedy whose spell the event may begin, end or rely on.
fn Spell.remedy_in(self, event: Event) -> Remedy? {
  match self {
    :facing => troubling(event)
    :holding => handled(event)
  }
}

fn troubling(event: Event) -> Remedy? {
  :overcome(trouble)
    | :step(:meet(trouble) | :remedy(trouble))
    | :beat(:meet(trouble) | :remedy(trouble), _) = event else return none
  trouble.remedy()
}

fn handled(event: Event) -> Remedy? {
  if event is :borrow(owner) { return :tool_of(owner) }

  :step(step) | :beat(step, _) = event else return none
  match step {
    :take_loan(owner) | :give_back(owner) | :meet(:hitch(_, owner)) => :tool_of(owner)
    :find(trifle) | :part_with(trifle, _) => :trifle(trifle)
    :remedy(trouble) => trouble.remedy()
    :meet(_) | :reach(_) | :pause(_) => none
  }
}

// If any sentence of a spell stays, then so do the ones that begin and end it.
fn keep_both_ends(edit stays: List<Bool>, sentences: [Sentence], spell: Spell) {
  claim stays.size == old stays.size
  claim every at in 0..stays.size {
    if (old stays)[at] { stays[at] }
  }

  var beginnings = [0; remedy_count]
  for at, sentence in sentences {
    remedy = spell.remedy_in(sentence.event) else continue
    edit beginning = beginnings[remedy.index()]
    if not spell.is_running(remedy, sentence.before) { beginning = at }
    if stays[at] { stays[beginning] = true }
    if stays[beginning] and not spell.is_running(remedy, sentence.after()) { stays[at] = true }
  }
}
