// Which sentences `print short` tells: each first telling, and each turning point that isn't in an
// errand that's all repeats.
part abridge_proofs

import ./errand { Errand, are_nested }
import ./sentence { Sentence }
import ./tale { is_whole_tale }
import ./words/telling { tell }
import ./world { World }

// What's true after the first `count` sentences. With no sentences at all, any thief will do.
spec fn full_world(sentences: [Sentence], count: Int) -> World {
  if 0 < count <= sentences.size { return sentences[count - 1].after() }
  World.beginning(sentences.first()?.before.keeper else :wizard)
}

// The same for a listener, who hears only those that stay.
spec fn heard_world(sentences: [Sentence], stays: [Bool], count: Int) -> World {
  if not (0 < count <= min(sentences.size, stays.size)) { return full_world(sentences, 0) }

  before = heard_world(sentences, stays, count - 1)
  if stays[count - 1] { sentences[count - 1].event.after(before) } else { before }
}

spec fn is_left_out(errand: Errand, stays: [Bool]) -> Bool {
  every at in 0..stays.size { not (errand.has(at) and stays[at]) }
}

spec fn skips_only_errands(sentences: [Sentence], errands: [Errand], stays: [Bool]) -> Bool {
  stays.size == sentences.size and every at, sentence in sentences {
    if is_turning_point(sentence) and not stays[at] {
      any errand in errands { errand.has(at) and is_left_out(errand, stays) }
    }
  }
}

// Says of each sentence whether it stays.
pub fn kept(sentences: [Sentence], errands: [Errand]) -> List<Bool> {
  proved require is_whole_tale(sentences)
  proved require are_nested(errands)
    and every errand in errands { errand.changes_nothing(sentences) }

  claim result.size == sentences.size
  claim every at, text in sentences.map(tell) { result[at] or sentences.map(tell)[..at].has(text) }

  // Before each of these, a listener knows just what `facts` says. So nothing is left unexplained,
  // and each event has what it needs, as Sentence claims.
  claim every at, sentence in sentences {
    if result[at] { heard_world(sentences, result, at) == sentence.before }
  }

  // With only these, she still ends up crowned and owing nothing.
  claim heard_world(sentences, result, sentences.size) == World.ending(sentences[0].before.keeper)

  // A turning point goes only along with the whole of an errand that it's in.
  claim skips_only_errands(sentences, errands, result)

  // A repeated gesture always goes.
  claim every at, sentence in sentences {
    if result[at] and sentence.event is :step(:pause(_)) | :beat(:pause(_), _) {
      not sentences.map(tell)[..at].has(sentences.map(tell)[at])
    }
  }

  is_first = first_tellings(sentences.map(tell))
  var stays = List.filled_by(sentences.size, at => is_first[at] or is_turning_point(sentences[at]))
  for done, errand in errands {
    invariant skips_only_errands(sentences, errands[..done], stays)

    if not is_first[errand.from..errand.to].has(true) { stays[errand.from..errand.to].fill(false) }
  }

  prove every at, sentence in sentences {
    if stays[at] { heard_world(sentences, stays, at) == sentence.before }
  } by {
    what_is_heard(sentences, errands, stays, at)
  }

  proof what_is_heard(sentences, errands, stays, sentences.size)
  stays
}

fn first_tellings(texts: [Text]) -> List<Bool> {
  claim result.size == texts.size
  claim every at, text in texts { result[at] == not texts[..at].has(text) }

  var told = Set<Text>(), is_first = List<Bool>()
  for at, text in texts {
    invariant every other: Text { told.has(other) == texts[..at].has(other) }

    is_first.push(told.add(text))
  }

  is_first
}

// The sentence changes what's true, or says what a sudden trouble is, as its first beat only hints.
fn is_turning_point(sentence: Sentence) -> Bool {
  sentence.after() != sentence.before
    or (sentence.event is :beat(:meet(trouble), :second) and trouble.is_sudden())
}
