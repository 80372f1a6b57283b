// The promise that every loan is back in time and the plot has no loose ends, put as a reader would
// check it: by counting what the sentences begin and end. The counting doesn't ask the World or
// `can_happen`, so it would catch a slip there, such as an event that forgot one of its needs.
// Nothing here runs.
import ./events { Event, Milestone }
import ./helpers { Helper }
import ./sentence { Sentence }
import ./tale { Tale, is_whole_tale }
import ./troubles { Trifle, Trouble }
import ./world { World }

// Something that runs through the tale for a while: she faces it, holds it or carries it.
pub type Thread = trouble(Trouble) | loan(Helper) | trifle(Trifle) | crown

spec fn reaches(event: Event, milestone: Milestone) -> Bool {
  event is :chapter(_, reached) | :step(:reach(reached)) | :beat(:reach(reached), :third)
    and reached == milestone
}

spec fn begins(event: Event, thread: Thread) -> Bool {
  match thread {
    :trouble(trouble) => event == :step(:meet(trouble))
      or event == :beat(:meet(trouble), if trouble.is_sudden() { :first } else { :third })
    :loan(helper) => event is :borrow(owner)
        | :step(:take_loan(owner))
        | :beat(:take_loan(owner), :third)
      and owner == helper
    :trifle(trifle) => event == :step(:find(trifle)) or event == :beat(:find(trifle), :third)
    :crown => event is :win_crown(_) or reaches(event, :take_crown)
  }
}

spec fn ends(event: Event, thread: Thread) -> Bool {
  match thread {
    :trouble(trouble) => event is :overcome(cured)
        | :step(:remedy(cured))
        | :beat(:remedy(cured), :third)
      and cured == trouble
    :loan(helper) =>
      event is :step(:give_back(owner)) | :beat(:give_back(owner), :third) and owner == helper
    :trifle(trifle) =>
      event is :step(:part_with(gone, _)) | :beat(:part_with(gone, _), :third) and gone == trifle
    :crown => event is :bring_crown_home(_) or reaches(event, :be_crowned)
  }
}

// She is curing the trouble, using or giving up the tool or the trifle, or being crowned.
spec fn relies_on(event: Event, thread: Thread) -> Bool {
  if ends(event, thread) { return true }

  :step(step) | :beat(step, _) = event else return false
  match step {
    :remedy(trouble) => thread == :trouble(trouble)
      or (thread is :loan(helper) and trouble.remedy() == :tool_of(helper))
      or (thread is :trifle(trifle) and trouble.remedy() == :trifle(trifle))
    :give_back(helper) => thread == :loan(helper)
    :part_with(trifle, _) => thread == :trifle(trifle)
    :reach(:be_crowned) => thread == :crown
    else => false
  }
}

// She is asking for the helper's tool, or the event sums up a whole loan of it.
spec fn asks_for_loan(event: Event, helper: Helper) -> Bool {
  if event is :overcome(trouble) { return trouble.remedy() == :tool_of(helper) }
  event is :beat(:take_loan(owner), _) and owner == helper
}

// It's about to begin, or she is moving on with her quest, which only the crown may outlast.
spec fn rules_out(event: Event, thread: Thread) -> Bool {
  moves_on = match event {
    :get_crown(_) | :seek_crown(_) | :win_crown(_) | :bring_crown_home(_) | :chapter(_, _) => true
    :overcome(_) | :borrow(_) => false
    :step(step) | :beat(step, _) => step is :reach(_)
  }

  begins(event, thread)
    or (thread is :loan(helper) and asks_for_loan(event, helper))
    or (moves_on and thread != :crown)
}

spec fn running(sentences: [Sentence], thread: Thread) -> Int {
  sentences.count(sentence => begins(sentence.event, thread))
    - sentences.count(sentence => ends(sentence.event, thread))
}

spec fn is_tied_up(sentences: [Sentence], thread: Thread) -> Bool {
  running(sentences, thread) == 0 and every at, sentence in sentences {
    (if rules_out(sentence.event, thread) { running(sentences[..at], thread) == 0 })
      and (if relies_on(sentence.event, thread) { running(sentences[..at], thread) == 1 })
  }
}

pub proof fn every_thread_is_tied_up(tale: Tale, thread: Thread) {
  claim is_tied_up(tale.sentences(), thread)

  sentences = tale.sentences()
  prove every at, sentence in sentences {
    (if rules_out(sentence.event, thread) { running(sentences[..at], thread) == 0 })
      and (if relies_on(sentence.event, thread) { running(sentences[..at], thread) == 1 })
  } by {
    count_matches_world(sentences, at, thread)
    one_sentence(sentence, thread)
  }

  count_matches_world(sentences, sentences.size - 1, thread)
  one_sentence(sentences[sentences.size - 1], thread)
}

spec fn tracked(world: World, thread: Thread) -> Int {
  is_running = match thread {
    :trouble(trouble) => world.faces(trouble)
    :loan(helper) => world.holds(:tool_of(helper))
    :trifle(trifle) => world.holds(:trifle(trifle))
    :crown => world.crown == :carried
  }

  if is_running { 1 } else { 0 }
}

proof fn one_sentence(sentence: Sentence, thread: Thread) {
  claim if rules_out(sentence.event, thread) { tracked(sentence.before, thread) == 0 }
  claim if relies_on(sentence.event, thread) { tracked(sentence.before, thread) == 1 }
  claim tracked(sentence.after(), thread)
    == tracked(sentence.before, thread) + running([sentence], thread)
}

proof fn count_matches_world(sentences: [Sentence], at: Int, thread: Thread) {
  require is_whole_tale(sentences) and 0 <= at < sentences.size

  claim running(sentences[..at], thread) == tracked(sentences[at].before, thread)

  if at > 0 {
    count_matches_world(sentences, at - 1, thread)
    one_sentence(sentences[at - 1], thread)
  }
}
