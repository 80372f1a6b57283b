// The promise about borrowed things, put as a reader would check it: by going through the sentences
// and counting the loans and the returns. The counting doesn't look at the World that's tracked, so
// it would catch a slip there. Nothing here runs.
import ./events { Event }
import ./helpers { Helper }
import ./sentence { Sentence }
import ./tale { Tale, is_whole_tale }
import ./world { World }

spec fn lends(event: Event, helper: Helper) -> Bool {
  event is :borrow(owner) | :step(:take_loan(owner)) | :beat(:take_loan(owner), :third)
    and owner == helper
}

spec fn gives_back(event: Event, helper: Helper) -> Bool {
  event is :step(:give_back(owner)) | :beat(:give_back(owner), :third) and owner == helper
}

// How many more times she has borrowed the helper's tool than she has returned it.
spec fn owed(sentences: [Sentence], helper: Helper) -> Int {
  sentences.count(sentence => lends(sentence.event, helper))
    - sentences.count(sentence => gives_back(sentence.event, helper))
}

// The owner is about to lend the tool, or she is about to move on with her quest.
spec fn needs_it_back(event: Event, helper: Helper) -> Bool {
  match event {
    :get_crown(_) | :seek_crown(_) | :win_crown(_) | :bring_crown_home(_) | :chapter(_, _) => true
    :overcome(trouble) => trouble.remedy() == :tool_of(helper)
    :borrow(owner) => owner == helper
    :step(step) | :beat(step, _) => step is :reach(_) or step == :take_loan(helper)
  }
}

// She is using the tool, or returning it.
spec fn needs_it_in_hand(event: Event, helper: Helper) -> Bool {
  match event {
    :step(:remedy(trouble)) | :beat(:remedy(trouble), _) => trouble.remedy() == :tool_of(helper)
    :step(:give_back(owner)) | :beat(:give_back(owner), _) => owner == helper
    else => false
  }
}

spec fn is_honest(sentences: [Sentence], helper: Helper) -> Bool {
  owed(sentences, helper) == 0 and every at, sentence in sentences {
    (if needs_it_back(sentence.event, helper) { owed(sentences[..at], helper) == 0 })
      and (if needs_it_in_hand(sentence.event, helper) { owed(sentences[..at], helper) == 1 })
  }
}

pub proof fn every_loan_is_back_in_time(tale: Tale, helper: Helper) {
  claim is_honest(tale.sentences(), helper)

  sentences = tale.sentences()
  prove every at, sentence in sentences {
    owed(sentences[..at], helper) == on_loan(sentence.before, helper)
  } by {
    count_matches_world(sentences, at, helper)
  }

  prove every sentence in sentences {
    (if needs_it_back(sentence.event, helper) { on_loan(sentence.before, helper) == 0 })
      and (if needs_it_in_hand(sentence.event, helper) { on_loan(sentence.before, helper) == 1 })
  }

  one_sentence(sentences[sentences.size - 1], helper)
}

spec fn on_loan(world: World, helper: Helper) -> Int {
  if world.holds(:tool_of(helper)) { 1 } else { 0 }
}

proof fn one_sentence(sentence: Sentence, helper: Helper) {
  claim if needs_it_back(sentence.event, helper) { on_loan(sentence.before, helper) == 0 }
  claim if needs_it_in_hand(sentence.event, helper) { on_loan(sentence.before, helper) == 1 }
  claim on_loan(sentence.after(), helper)
    == on_loan(sentence.before, helper) + owed([sentence], helper)
}

proof fn count_matches_world(sentences: [Sentence], at: Int, helper: Helper) {
  require is_whole_tale(sentences) and 0 <= at < sentences.size

  claim owed(sentences[..at], helper) == on_loan(sentences[at].before, helper)

  if at > 0 {
    count_matches_world(sentences, at - 1, helper)
    one_sentence(sentences[at - 1], helper)
  }
}
