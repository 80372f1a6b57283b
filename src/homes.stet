// The promise that people, and a place's own mishaps and helper, turn up only at home. It goes by
// the tables of homes, and not by `belongs_at` or `is_found_at`. Nothing here runs.
import ./events { Event }
import ./helpers { Creature, Helper, Person }
import ./mishaps { Mishap }
import ./sentence { Sentence }
import ./troubles { Trouble }

spec fn trouble_in(event: Event) -> Trouble? {
  match event {
    :overcome(trouble) => trouble
    :step(step) | :beat(step, _) => if step is :meet(trouble)
        | :remedy(trouble)
        | :part_with(_, trouble) {
      trouble
    } else {
      none
    }
    else => none
  }
}

pub proof fn a_mishap_stays_in_its_place(sentence: Sentence, mishap: Mishap) {
  require trouble_in(sentence.event) == :mishap(mishap)

  claim sentence.before.place == mishap.place and sentence.after().place == mishap.place
}

// The creature asks a price, is part of a hitch, lends its tool or takes it back.
spec fn turns_up(event: Event, creature: Creature) -> Bool {
  helper = Helper.creature(creature)
  if trouble_in(event) is some(:wish(wisher, _)) and wisher == creature { return true }
  if trouble_in(event) is some(:hitch(_, owner)) and owner == helper { return true }

  match event {
    :overcome(trouble) => trouble.remedy() == :tool_of(helper)
    :borrow(owner) => owner == helper
    :step(step) | :beat(step, _) => step == :take_loan(helper) or step == :give_back(helper)
    else => false
  }
}

pub proof fn a_creature_with_a_home_stays_there(sentence: Sentence, creature: Creature) {
  require turns_up(sentence.event, creature)

  claim if creature.home is some(home) { sentence.before.place == home }
}

pub proof fn people_lend_only_at_home(sentence: Sentence, person: Person) {
  claim match sentence.event {
    :borrow(helper)
      | :step(:take_loan(helper) | :give_back(helper))
      | :beat(:take_loan(helper) | :give_back(helper), _) =>
        helper != :person(person) or sentence.before.place == person.home

    // These sum up a loan and its return.
    :chapter(trial, _) => trial.helper != person or sentence.before.place == person.home
    :overcome(trouble) =>
      trouble.remedy() != :tool_of(:person(person)) or sentence.before.place == person.home
    else => true
  }
}
