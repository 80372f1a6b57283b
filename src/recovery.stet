// The promise about lost powers, put as a reader would check it: by going from the sentence where a
// trouble strikes to the one where it's put right. Nothing here runs.
import ./events { Event }
import ./powers { Power, taken_by }
import ./sentence { Sentence }
import ./tale { Tale, is_whole_tale }
import ./troubles { Trouble }

spec fn strikes(event: Event, trouble: Trouble) -> Bool {
  event == :step(:meet(trouble))
    or (event is :beat(:meet(met), beat)
      and met == trouble
      and (beat == :third or trouble.is_sudden()))
}

spec fn puts_right(event: Event, trouble: Trouble) -> Bool {
  event is :overcome(cured) | :step(:remedy(cured)) | :beat(:remedy(cured), :third)
    and cured == trouble
}

// The trouble strikes at `from`, and nothing before `to` puts it right.
spec fn lasts(sentences: [Sentence], trouble: Trouble, from: Int, to: Int) -> Bool {
  0 <= from < to < sentences.size
    and strikes(sentences[from].event, trouble)
    and every at in from..to { not puts_right(sentences[at].event, trouble) }
}

// It's a gesture that calls for the power, or the cure of some other trouble that does.
spec fn calls_for(event: Event, power: Power, trouble: Trouble) -> Bool {
  match event {
    :step(:pause(gesture)) | :beat(:pause(gesture), _) => gesture.needs.has(power)
    :overcome(other) | :step(:remedy(other)) | :beat(:remedy(other), _) =>
      other != trouble and other.needs().has(power)
    else => false
  }
}

pub proof fn no_lost_power_is_used(tale: Tale, trouble: Trouble, from: Int, to: Int) {
  require lasts(tale.sentences(), trouble, from, to)

  claim if taken_by(trouble) is some(power) {
    not calls_for(tale.sentences()[to].event, power, trouble)
  }

  is_still_faced(tale.sentences(), trouble, from, to)
  if taken_by(trouble) is some(power) { one_sentence(tale.sentences()[to], power, trouble) }
}

proof fn one_sentence(sentence: Sentence, power: Power, trouble: Trouble) {
  require sentence.before.faces(trouble) and taken_by(trouble) == power

  claim not calls_for(sentence.event, power, trouble)
}

proof fn is_still_faced(sentences: [Sentence], trouble: Trouble, from: Int, to: Int) {
  require is_whole_tale(sentences) and lasts(sentences, trouble, from, to)

  claim sentences[to].before.faces(trouble)

  if to > from + 1 { is_still_faced(sentences, trouble, from, to - 1) }
}
