// Puts a sentence into words.
import ../events { Milestone, Step }
import ../sentence { Sentence }
import ../world { World }
import ./plot

pub fn tell(sentence: Sentence) -> Text { punctuate(clause(sentence)) }

pub fn punctuate(words: Str) -> Text { "{words[..1].upper_ascii()}{words[1..]}." }

fn clause(sentence: Sentence) -> Text {
  keeper = sentence.before.keeper
  match sentence.event {
    :get_crown(_) => plot.get_crown
    :seek_crown(_) => plot.seek_crown(keeper)
    :win_crown(_) => plot.win_crown(keeper)
    :bring_crown_home(route) => plot.bring_crown_home(route)
    :step(step) => step_words(step, sentence.before)
  }
}

fn step_words(step: Step, world: World) -> Text {
  match step {
    :reach(milestone) => milestone_words(milestone, world)
    :pause => "she took a breath"
  }
}

fn milestone_words(milestone: Milestone, world: World) -> Text {
  match milestone {
    :walk(from, to) => plot.walk(from, to)
    :take_crown => plot.take_crown(world.keeper)
    :be_crowned => plot.be_crowned
  }
}
