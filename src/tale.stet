// A tale at its current, uneven depth.
import ./address { Part }
import ./sentence { Sentence, whole_tale }
import ./shape { Shape, inside, none_is_left_out }
import ./world { World }

// Only the shape changes. The sentences are worked out afresh whenever they're read.
pub type Tale { pub readonly whole: Sentence, pub readonly shape: Shape }
  claim @whole.address.is_empty()
  claim @whole.before == World.beginning(@whole.before.keeper)
  claim @whole.after() == World.ending(@whole.before.keeper)

pub fn Tale.new(seed: Int) -> Tale { Tale { whole: whole_tale(seed), shape: :folded } }

pub fn Tale.open(edit self, address: [Part]) {
  claim self == Tale { ..old self, shape: (old @shape).opened(address) }

  @shape = @shape.opened(address)
}

pub fn Tale.fold(edit self, address: [Part]) {
  claim self == Tale { ..old self, shape: (old @shape).folded_at(address) }

  @shape = @shape.folded_at(address)
}

pub fn Tale.deepen(edit self, address: [Part]) {
  claim self == Tale { ..old self, shape: (old @shape).deepened(address) }

  @shape = @shape.deepened(address)
}

// The two have the same sentence at every address, though they may be open to different depths.
pub spec fn Tale.is_same_story(self, other: Tale) -> Bool { @whole == other.whole }

// The sentence at an address, whether or not the reader has come to it.
pub fn Tale.sentence_at(self, address: [Part]) -> Sentence {
  claim result.address == address

  @whole.descendant(address)
}

// Each sentence starts in the world that the one before it left.
spec fn leads(sentences: [Sentence], from: World, to: World) -> Bool {
  sentences.size > 0
    and sentences[0].before == from
    and sentences[sentences.size - 1].after() == to
    and every i in 1..sentences.size { sentences[i].before == sentences[i - 1].after() }
}

// They lead all the way from the mill to her wearing the crown, as those of any Tale do.
pub spec fn is_whole_tale(sentences: [Sentence]) -> Bool {
  keeper = sentences.first()?.before.keeper else return false
  leads(sentences, World.beginning(keeper), World.ending(keeper))
}

// The sentences that the reader sees, in order. Each one can happen in the world that it starts in,
// as Sentence claims.
pub fn Tale.sentences(self) -> List<Sentence> {
  claim leads(result, World.beginning(@whole.before.keeper), World.ending(@whole.before.keeper))

  // They're just the ones that show, and each is the sentence that its number always has.
  claim result.map(sentence => sentence.address) == @shape.showing()
  claim every sentence in result { sentence == @sentence_at(sentence.address) }

  read_passage(@whole, @shape)
}

// The sentences that stand in the place of one passage.
pub fn Tale.passage(self, address: [Part]) -> List<Sentence> {
  claim result.map(sentence => sentence.address) == inside(address, @shape.at(address).showing())
  claim every sentence in result {
    if @sentence_at(sentence.address) returns numbered { sentence == numbered }
  }

  top = @sentence_at(address)
  sentences = read_passage(top, @shape.at(address))
  prove every at, sentence in sentences {
    if @sentence_at(sentence.address) returns numbered { sentence == numbered }
  } by {
    a_passage_keeps_its_sentences(@whole, address, top, @shape.at(address), at, sentence.address)
  }

  sentences
}

fn read_passage(sentence: Sentence, shape: Shape) -> List<Sentence> {
  claim leads(result, sentence.before, sentence.after())
  claim result.size == shape.showing().size
  claim every at, read in result { read.address == sentence.address + shape.showing()[at] }
  claim every at, read in result { read == sentence.at(shape.showing()[at]) }

  var sentences = List<Sentence>()
  read_into(edit sentences, sentence, shape)
  sentences
}

spec fn is_reading_of(sentences: [Sentence], top: Sentence, shape: Shape) -> Bool {
  leads(sentences, top.before, top.after())
    and sentences.size == shape.showing().size
    and (every at, read in sentences { read.address == top.address + shape.showing()[at] })
    and (every at, read in sentences { read == top.at(shape.showing()[at]) })
}

// Joining a list for each passage would move every sentence once for each level above it.
fn read_into(edit sentences: List<Sentence>, sentence: Sentence, shape: Shape) {
  claim sentences.size >= old sentences.size and sentences[..old sentences.size] == old sentences
  claim is_reading_of(sentences[old sentences.size..], sentence, shape)

  :unfolded((first, second, third)) = shape else return sentences.push(sentence)
  parts = sentence.parts()
  spec start = sentences.size
  read_into(edit sentences, parts.0, first)
  spec one = sentences[start..]
  read_into(edit sentences, parts.1, second)
  spec two = sentences[start + one.size..]
  read_into(edit sentences, parts.2, third)
  spec three = sentences[start + one.size + two.size..]
  prove every at, read in one + two + three {
    read.address == sentence.address + shape.showing()[at]
  }

  prove every at, read in one + two + three { read == sentence.at(shape.showing()[at]) } by {
    parts_keep_their_sentences(sentence, shape, one, two, three, at)
  }
}

proof fn parts_keep_their_sentences(
  top: Sentence,
  shape: Shape,
  one: [Sentence],
  two: [Sentence],
  three: [Sentence],
  at: Int,
) {
  require shape is not :folded and 0 <= at < one.size + two.size + three.size
  require is_reading_of(one, top.part(:first), shape.part(:first))
  require is_reading_of(two, top.part(:second), shape.part(:second))
  require is_reading_of(three, top.part(:third), shape.part(:third))

  claim (one + two + three)[at] == top.at(shape.showing()[at])

  rest = shape.showing()[at][1..]
  if at < one.size {
    prove rest == shape.part(:first).showing()[at]
  } else if at < one.size + two.size {
    prove rest == shape.part(:second).showing()[at - one.size]
  } else {
    prove rest == shape.part(:third).showing()[at - one.size - two.size]
  }
}

// With the lemmas on Shape, this is why folding brings back the very same sentence.
pub proof fn what_shows_is_read(sentence: Sentence, shape: Shape, address: [Part]) {
  require shape.shows(address)

  claim any shown in read_passage(sentence, shape) { shown == sentence.at(address) }

  none_is_left_out(shape, address)
}

proof fn a_passage_keeps_its_sentences(
  whole: Sentence,
  passage: [Part],
  top: Sentence,
  shape: Shape,
  at: Int,
  address: [Part],
) {
  require 0 <= at < shape.showing().size and address == passage + shape.showing()[at]
  require top == whole.at(passage)

  claim read_passage(top, shape)[at] == whole.at(address)

  if passage.size > 0 {
    a_passage_keeps_its_sentences(
      whole.part(passage[0]),
      passage[1..],
      top,
      shape,
      at,
      address[1..],
    )
  }
}
