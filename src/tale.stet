// A tale at its current, uneven depth.
import ./address { Part }
import ./sentence { Sentence, whole_tale }
import ./shape { Shape }
import ./world { World }

// Only the shape changes. The sentences are worked out afresh whenever they're read.
pub type Tale { whole: Sentence, pub readonly shape: Shape }
  claim @whole.before == World.beginning(@whole.before.keeper)
  claim @whole.after() == World.ending(@whole.before.keeper)

pub fn Tale.new(seed: Int) -> Tale { Tale { whole: whole_tale(seed), shape: :folded } }

pub fn Tale.open(edit self, address: [Part]) {
  claim self == Tale { ..old self, shape: (old @shape).opened(address) }

  @shape = @shape.opened(address)
}

pub fn Tale.fold(edit self, address: [Part]) {
  claim self == Tale { ..old self, shape: (old @shape).folded_at(address) }

  @shape = @shape.folded_at(address)
}

pub fn Tale.deepen(edit self, address: [Part]) { @shape = @shape.deepened(address) }

// The sentence at an address, whether or not the reader has come to it.
pub fn Tale.sentence_at(self, address: [Part]) -> Sentence { @whole.descendant(address) }

// Each sentence starts in the world that the one before it left.
spec fn leads(sentences: [Sentence], from: World, to: World) -> Bool {
  sentences.size > 0
    and sentences[0].before == from
    and sentences[sentences.size - 1].after() == to
    and every i in 1..sentences.size { sentences[i].before == sentences[i - 1].after() }
}

// The sentences that the reader sees, in order. Each one can happen in the world that it starts in,
// as Sentence claims.
pub fn Tale.sentences(self) -> List<Sentence> {
  claim leads(result, World.beginning(@whole.before.keeper), World.ending(@whole.before.keeper))

  read_passage(@whole, @shape)
}

// The sentences that stand in the place of one passage.
pub fn Tale.passage(self, address: [Part]) -> List<Sentence> {
  var shape = @shape
  for part in address { shape = shape.part(part) }
  read_passage(@sentence_at(address), shape)
}

fn read_passage(sentence: Sentence, shape: Shape) -> List<Sentence> {
  claim leads(result, sentence.before, sentence.after())

  :unfolded(first, second, third) = shape else return [sentence]
  parts = sentence.parts()
  read_passage(parts.0, first) + read_passage(parts.1, second) + read_passage(parts.2, third)
}

// With the lemmas on Shape, this is why folding brings back the very same sentence.
pub proof fn what_shows_is_read(sentence: Sentence, shape: Shape, address: [Part]) {
  require shape.shows(address)

  claim read_passage(sentence, shape).has(sentence.descendant(address))

  if address.size > 0 {
    what_shows_is_read(sentence.part(address[0]), shape.part(address[0]), address[1..])
  }
}
