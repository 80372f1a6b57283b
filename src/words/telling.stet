// Puts a sentence into words.
import ../dice { Dice, retelling_stride }
import ../events { Step }
import ../sentence { Sentence }
import ./loans
import ./milestones
import ./pauses
import ./plot
import ./trials
import ./trifles
import ./trouble_scripts { script_for }
import ./wording { Wording }

const heroine = "the miller's daughter"

// These pick up an event again after something has come before it.
const resumptions = ["then", "a moment later", "after that,", "at last", "presently"]

// Each retelling needs a different opener from the last, or a part would read the same as its
// whole. `Dice.again` adds the stride, which with five openers moves on by three. So the two still
// differ if either gives way to the next.
expect retelling_stride % resumptions.size == 3 and resumptions.size == 5

// These bring in a setback.
const interruptions = ["just then", "as luck would have it,", "at that moment", "of all things,"]

// A sentence mustn't have one of these both in its opener and after it.
const echoing_words = ["then", "just", "last"]

const word_breaks = ascii_set(" ,")

pub fn tell(sentence: Sentence) -> Text {
  words = clause(sentence)

  // However deep the tale's first sentence is, it has to say who "she" is.
  if sentence.address.all(part => part == :first) and not words.contains(heroine) {
    return "This is a tale of {heroine}, and it began when {words}."
  }

  match sentence.event {
    :step(:meet(:snag(_) | :mishap(_))) => with_opener(words, interruptions, sentence.dice)
    :step(:meet(:hitch(_, _))) => punctuate("but {words}")
    _ if sentence.is_retold => with_opener(words, resumptions, sentence.dice)
    else => punctuate(words)
  }
}

// An opener that would be echoed gives way to the next, so two that could be mustn't be neighbors.
fn with_opener(words: Str, openers: [Str], dice: Dice) -> Text {
  var turn = dice.turn(openers.size)
  if echoing_words.any(word => has_word(openers[turn], word) and has_word(words, word)) {
    turn = (turn + 1) % openers.size
  }

  punctuate("{openers[turn]} {words}")
}

fn has_word(text: Str, word: Str) -> Bool {
  text.contains(word) and text.split_in(word_breaks).has(word)
}

pub fn punctuate(words: Str) -> Text { "{words[..1].upper_ascii()}{words[1..]}." }

fn clause(sentence: Sentence) -> Text {
  keeper = sentence.before.keeper
  match sentence.event {
    :get_crown(_) => plot.get_crown
    :seek_crown(_) => plot.seek_crown(keeper)
    :win_crown(_) => plot.win_crown(keeper)
    :bring_crown_home(route) => plot.bring_crown_home(route)
    :chapter(trial, milestone) => trials.chapter(trial, milestone, keeper, sentence.wording)
    :overcome(trouble) => script_for(trouble, sentence.before, sentence.wording).cured
    :borrow(helper) => loans.borrow(helper, sentence.before, sentence.wording)
    :step(step) => step_wording(step, sentence).whole
    :beat(step, beat) => step_wording(step, sentence).beats[Int(beat)]
  }
}

fn step_wording(step: Step, sentence: Sentence) -> Wording {
  match step {
    :reach(milestone) => milestones.wording(milestone, sentence.before.keeper)
    :meet(trouble) => script_for(trouble, sentence.before, sentence.wording).arises
    :remedy(trouble) => script_for(trouble, sentence.before, sentence.wording).remedied
    :take_loan(helper) => loans.lend(helper, sentence.before, sentence.wording)
    :give_back(helper) => loans.give_back(helper, sentence.before, sentence.wording)
    :find(trifle) => trifles.find(trifle, sentence.before, sentence.wording)
    :part_with(trifle, trouble) => trifles.part_with(trifle, trouble, sentence.wording)
    :pause(gesture) => pauses.wording(gesture)
  }
}
