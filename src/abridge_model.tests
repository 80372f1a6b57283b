// A slow model of which sentences `print short` tells, written from NOTES.md. It finds what a
// sentence depends on by taking a fact away, and seeing whether it could still happen.
import ./sentence { Sentence }
import ./troubles { Remedy, all_remedies }
import ./words/telling { tell }
import ./world { World }

type Fact = trouble(Remedy) | in_hand(Remedy)

fn Fact.is_true(self, world: World) -> Bool {
  match self {
    :trouble(remedy) => world.troubles[remedy.index()] is not none
    :in_hand(remedy) => world.in_hand[remedy.index()]
  }
}

fn Fact.is_needed_by(self, sentence: Sentence) -> Bool {
  // The words of a hitch have her holding the tool, though the event doesn't ask for it.
  if sentence.event is :step(:meet(:hitch(_, owner))) | :beat(:meet(:hitch(_, owner)), _)
      and self == :in_hand(:tool_of(owner)) {
    return true
  }

  var without = sentence.before
  match self {
    :trouble(remedy) => without.troubles[remedy.index()] = none
    :in_hand(remedy) => without.in_hand[remedy.index()] = false
  }

  not sentence.event.can_happen(without)
}

// For each time that the fact is true, the positions of the sentences that make it so, need it and
// undo it.
fn Fact.runs(self, sentences: [Sentence], afters: [World]) -> List<List<Int>> {
  var runs = List<List<Int>>()
  for at, sentence in sentences {
    if not @is_true(sentence.before) {
      if @is_true(afters[at]) { runs.push([at]) }
    } else if not @is_true(afters[at]) or @is_needed_by(sentence) {
      runs[runs.size - 1].push(at)
    }
  }

  runs
}

pub fn expected_to_stay(sentences: [Sentence]) -> List<Bool> {
  texts = sentences.map(tell)
  afters = sentences.map(sentence => sentence.after())
  runs = all_remedies().flat_map(
    remedy => Fact.trouble(remedy).runs(sentences, afters)
      + Fact.in_hand(remedy).runs(sentences, afters)
  )

  var stays = List.filled_by(texts.size, at => not texts[..at].has(texts[at]))
  loop {
    so_far = copy stays
    for run in runs {
      if not run.any(at => so_far[at]) { continue }
      stays[run[0]] = true
      stays[run[run.size - 1]] = true
    }

    if stays == so_far { return stays }
  }
}
