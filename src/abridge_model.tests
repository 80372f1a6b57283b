// A slow model of which sentences `print short` tells, written from NOTES.md. The claims on `kept`
// show that the short tale holds together, but they'd allow errands of the wrong extent, or too
// many repeats. The model catches those, since it finds errands by the sentences' numbers and facts
// alone.
import ./address { Part }
import ./sentence { Sentence }
import ./words/telling { tell }

fn is_in(sentence: Sentence, passage: [Part]) -> Bool {
  sentence.address.first_items(passage.size) == passage
}

// The position just past a passage that begins at `from`.
fn end_of(passage: [Part], sentences: [Sentence], from: Int) -> Int {
  var to = from
  while to < sentences.size and is_in(sentences[to], passage) { to += 1 }
  to
}

// `needed` has the positions of the sentences that stay if any of the errand is new.
data Errand { from: Int, to: Int, needed: List<Int> }

// The errand, if a trouble strikes in this passage and the next one puts it right.
fn errand_from(passage: [Part], sentences: [Sentence], from: Int) -> Errand? {
  next = copy passage[..passage.size - 1] + [try Part.all.get(Int(try passage.last()) + 1)]
  middle = end_of(passage, sentences, from)
  to = end_of(next, sentences, middle)
  trouble = try sentences[middle].before.troubles
    .filter_map(faced => faced)
    .first_where(
      faced => not sentences[from].before.faces(faced)
        and not sentences[to - 1].after().faces(faced)
    )

  var strikes = middle, uses = middle
  while sentences[strikes].before.faces(trouble) { strikes -= 1 }
  while sentences[uses].after().faces(trouble) { uses += 1 }

  var gets = uses, gives_up = uses
  while sentences[gets].before.holds(trouble.remedy()) { gets -= 1 }
  while sentences[gives_up].after().holds(trouble.remedy()) { gives_up += 1 }

  var needed: List<Int> = [strikes, gets, uses, gives_up]
  if is_in(sentences[strikes], copy passage + [:first]) {
    var second = end_of(copy passage + [:first], sentences, from)
    while sentences[second].event != :beat(:meet(trouble), :second) { second += 1 }
    needed.push(second)
  }

  Errand { from, to, needed }
}

fn errands(sentences: [Sentence]) -> List<Errand> {
  var found = List<Errand>()
  for from, sentence in sentences {
    // These are the passages that begin with this sentence.
    for depth, part in reverse sentence.address {
      if errand_from(sentence.address[..depth + 1], sentences, from) is some(errand) {
        found.push(errand)
      }

      if part != :first { break }
    }
  }

  found
}

pub fn expected_to_stay(sentences: [Sentence]) -> List<Bool> {
  texts = sentences.map(tell)
  is_first = List.filled_by(texts.size, at => not texts[..at].has(texts[at]))
  var stays = copy is_first
  for errand in errands(sentences) {
    if not is_first[errand.from..errand.to].has(true) { continue }
    for at in errand.needed { stays[at] = true }
  }

  stays
}
