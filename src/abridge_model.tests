// A slow model of which sentences `print short` tells, written from NOTES.md. It finds what a
// sentence depends on by taking a fact away, and seeing whether it could still happen. It finds
// the errands by the sentences' numbers and facts alone.
import ./address { Part }
import ./sentence { Sentence }
import ./troubles { Remedy, all_remedies }
import ./words/telling { tell }
import ./world { World }

type Fact = trouble(Remedy) | in_hand(Remedy)

fn Fact.is_true(self, world: World) -> Bool {
  match self {
    :trouble(remedy) => world.troubles[remedy.index()] is not none
    :in_hand(remedy) => world.in_hand[remedy.index()]
  }
}

fn Fact.is_needed_by(self, sentence: Sentence) -> Bool {
  // The words of a hitch have her holding the tool, though the event doesn't ask for it.
  if sentence.event is :step(:meet(:hitch(_, owner))) | :beat(:meet(:hitch(_, owner)), _)
      and self == :in_hand(:tool_of(owner)) {
    return true
  }

  var without = sentence.before
  match self {
    :trouble(remedy) => without.troubles[remedy.index()] = none
    :in_hand(remedy) => without.in_hand[remedy.index()] = false
  }

  not sentence.event.can_happen(without)
}

// For each time that the fact is true, the positions of the sentences that make it so, need it and
// undo it.
fn Fact.runs(self, sentences: [Sentence], afters: [World]) -> List<List<Int>> {
  var runs = List<List<Int>>()
  for at, sentence in sentences {
    if not @is_true(sentence.before) {
      if @is_true(afters[at]) { runs.push([at]) }
    } else if not @is_true(afters[at]) or @is_needed_by(sentence) {
      runs[runs.size - 1].push(at)
    }
  }

  runs
}

fn is_in(sentence: Sentence, passage: [Part]) -> Bool {
  sentence.address.first_items(passage.size) == passage
}

// The position just past a passage that begins at `from`.
fn end_of(passage: [Part], sentences: [Sentence], from: Int) -> Int {
  var to = from
  while to < sentences.size and is_in(sentences[to], passage) { to += 1 }
  to
}

data Errand { from: Int, to: Int, needed: List<Int> }

// The errand, if a trouble strikes in this passage and the next one puts it right.
fn errand_from(passage: [Part], sentences: [Sentence], from: Int) -> Errand? {
  next = copy passage[..passage.size - 1] + [try Part.all.get(Int(try passage.last()) + 1)]
  middle = end_of(passage, sentences, from)
  to = end_of(next, sentences, middle)
  trouble = try sentences[middle].before.troubles
    .filter_map(faced => faced)
    .first_where(
      faced => not sentences[from].before.faces(faced)
        and not sentences[to - 1].after().faces(faced)
    )

  var strikes = middle, cures = middle
  while sentences[strikes].before.faces(trouble) { strikes -= 1 }
  while sentences[cures].after().faces(trouble) { cures += 1 }

  var gets = cures, gives_up = cures
  while sentences[gets].before.holds(trouble.remedy()) { gets -= 1 }
  while sentences[gives_up].after().holds(trouble.remedy()) { gives_up += 1 }

  var needed: List<Int> = [strikes, gets, cures, gives_up]
  if is_in(sentences[strikes], copy passage + [:first]) {
    var second = end_of(copy passage + [:first], sentences, from)
    while sentences[second].event != :beat(:meet(trouble), :second) { second += 1 }
    needed.push(second)
  }

  Errand { from, to, needed }
}

fn errands(sentences: [Sentence]) -> List<Errand> {
  var found = List<Errand>()
  for from, sentence in sentences {
    // These are the passages that begin with this sentence.
    for depth, part in reverse sentence.address {
      if errand_from(sentence.address[..depth + 1], sentences, from) is some(errand) {
        found.push(errand)
      }

      if part != :first { break }
    }
  }

  found
}

pub fn expected_to_stay(sentences: [Sentence]) -> List<Bool> {
  texts = sentences.map(tell)
  afters = sentences.map(sentence => sentence.after())
  runs = all_remedies().flat_map(
    remedy => Fact.trouble(remedy).runs(sentences, afters)
      + Fact.in_hand(remedy).runs(sentences, afters)
  )

  is_first = List.filled_by(texts.size, at => not texts[..at].has(texts[at]))
  var stays = copy is_first
  for errand in errands(sentences) {
    if not is_first[errand.from..errand.to].has(true) { continue }
    for at in errand.needed { stays[at] = true }
  }

  loop {
    so_far = copy stays
    for run in runs {
      if not run.any(at => so_far[at]) { continue }
      stays[run[0]] = true
      stays[run[run.size - 1]] = true
    }

    if stays == so_far { return stays }
  }
}
