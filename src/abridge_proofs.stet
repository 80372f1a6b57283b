// Why the short tale holds together: a listener knows of just the spells whose beginnings stay, and
// no sentence that stays relies on any other. Nothing here runs.
part of abridge

// Where the spell that's running before `at` began, or else `at` itself.
spec fn Spell.beginning(self, slot: Slot, sentences: [Sentence], at: Int) -> Int {
  claim min(at, 0) <= result <= at and (at < 0 or result >= 0)
  claim not @is_running(slot, full_world(sentences, result))
  claim every later in result + 1..=at { @is_running(slot, full_world(sentences, later)) }

  if at > 0 and @is_running(slot, full_world(sentences, at)) {
    @beginning(slot, sentences, at - 1)
  } else {
    at
  }
}

spec fn Spell.has_both_ends(self, sentences: [Sentence], stays: [Bool], count: Int) -> Bool {
  count <= stays.size == sentences.size and every at in 0..count {
    if @slot_in(sentences[at].event) is some(slot) {
      (if stays[at] { stays[@beginning(slot, sentences, at)] })
        and (if stays[@beginning(slot, sentences, at)]
            and not @is_running(slot, sentences[at].after()) {
              stays[at]
            })
    }
  }
}

spec fn Spell.is_changed_by(self, sentence: Sentence) -> Bool {
  @slot_in(sentence.event) is some(slot)
    and @is_running(slot, sentence.before) != @is_running(slot, sentence.after())
}

spec fn Spell.adds_only_ends(self, sentences: [Sentence], before: [Bool], after: [Bool]) -> Bool {
  before.size == after.size == sentences.size and every at, sentence in sentences {
    after[at] == before[at] or (after[at] and @is_changed_by(sentence))
  }
}

proof fn changes_only_its_slot(spell: Spell, sentence: Sentence) {
  claim every slot: Slot {
    if spell.slot_in(sentence.event) != slot {
      spell.is_running(slot, sentence.after()) == spell.is_running(slot, sentence.before)
    }
  }
}

proof fn a_beginning_is_in_its_spell(spell: Spell, slot: Slot, sentences: [Sentence], at: Int) {
  require follow_on(sentences) and 0 <= at < sentences.size
  require spell.slot_in(sentences[at].event) == slot

  claim spell.slot_in(sentences[spell.beginning(slot, sentences, at)].event) == slot
  claim spell.beginning(slot, sentences, at) == at
    or spell.is_changed_by(sentences[spell.beginning(slot, sentences, at)])

  first = spell.beginning(slot, sentences, at)
  changes_only_its_slot(spell, sentences[first])
}

proof fn one_more(
  spell: Spell,
  sentences: [Sentence],
  before: [Bool],
  after: [Bool],
  at: Int,
  slot: Slot,
) {
  require follow_on(sentences) and 0 <= at < sentences.size and after.size == sentences.size
  require spell.slot_in(sentences[at].event) == slot
  require spell.has_both_ends(sentences, before, at)
  require every other in 0..after.size {
    after[other]
      == (before[other]
        or (other == spell.beginning(slot, sentences, at) and before[at])
        or (other == at
          and before[spell.beginning(slot, sentences, at)]
          and not spell.is_running(slot, sentences[at].after())))
  }

  claim spell.has_both_ends(sentences, after, at + 1)
  claim spell.adds_only_ends(sentences, before, after)

  a_beginning_is_in_its_spell(spell, slot, sentences, at)
  prove every earlier in 0..at {
    if spell.slot_in(sentences[earlier].event) is some(its)
        and spell.beginning(its, sentences, earlier) == spell.beginning(slot, sentences, at) {
      its == slot and spell.is_running(its, full_world(sentences, earlier + 1))
    }
  } by {
    if spell.slot_in(sentences[earlier].event) is some(its) {
      a_beginning_is_in_its_spell(spell, its, sentences, earlier)
    }
  }
}

proof fn troubles_keep_their_ends(sentences: [Sentence], before: [Bool], after: [Bool]) {
  require follow_on(sentences) and Spell.facing.has_both_ends(sentences, before, sentences.size)
  require Spell.holding.adds_only_ends(sentences, before, after)

  claim Spell.facing.has_both_ends(sentences, after, sentences.size)

  prove every at, sentence in sentences {
    if Spell.facing.slot_in(sentence.event) is not none { after[at] == before[at] }
  }

  prove every at, sentence in sentences {
    if Spell.facing.slot_in(sentence.event) is some(slot) {
      Spell.facing.slot_in(sentences[Spell.facing.beginning(slot, sentences, at)].event) == slot
    }
  } by {
    if Spell.facing.slot_in(sentence.event) is some(slot) {
      a_beginning_is_in_its_spell(:facing, slot, sentences, at)
    }
  }
}

spec fn is_closed(sentences: [Sentence], stays: [Bool]) -> Bool {
  follow_on(sentences)
    and Spell.facing.has_both_ends(sentences, stays, sentences.size)
    and Spell.holding.has_both_ends(sentences, stays, sentences.size)
    and every at, sentence in sentences {
      if moves_on(sentence) { stays[at] }
    }
}

// The listener has missed some troubles and things in hand, but has all else right.
spec fn is_part_of(heard: World, full: World) -> Bool {
  heard.keeper == full.keeper
    and heard.place == full.place
    and heard.crown == full.crown
    and (every slot: Slot {
      heard.troubles[slot] is none or heard.troubles[slot] == full.troubles[slot]
    })
    and (every slot: Slot { full.in_hand[slot] or not heard.in_hand[slot] })
}

spec fn Spell.agrees(self, event: Event, heard: World, full: World) -> Bool {
  if @slot_in(event) is some(slot) { @is_running(slot, heard) == @is_running(slot, full) }
}

proof fn a_part_is_enough(sentence: Sentence, heard: World) {
  require is_part_of(heard, sentence.before)
  require Spell.facing.agrees(sentence.event, heard, sentence.before)
  require Spell.holding.agrees(sentence.event, heard, sentence.before)

  claim sentence.event.can_happen(heard)
  claim is_part_of(sentence.event.after(heard), sentence.after())
  claim every spell: Spell {
    every slot: Slot {
      spell.is_running(slot, sentence.event.after(heard)) == spell.is_running(
        slot,
        if spell.slot_in(sentence.event) == slot { sentence.after() } else { heard },
      )
    }
  }
}

proof fn a_gap_leaves_a_part(sentence: Sentence, heard: World) {
  require is_part_of(heard, sentence.before) and not moves_on(sentence)
  require every spell: Spell {
    if spell.slot_in(sentence.event) is some(slot) and spell.is_running(slot, heard) {
      spell.is_running(slot, sentence.after())
    }
  }

  claim is_part_of(heard, sentence.after())
}

spec fn Spell.is_heard(self, slot: Slot, sentences: [Sentence], stays: [Bool], count: Int) -> Bool {
  @is_running(slot, full_world(sentences, count))
    and stays.get(@beginning(slot, sentences, count)) == true
}

proof fn what_is_heard(sentences: [Sentence], stays: [Bool], count: Int) {
  require is_closed(sentences, stays) and 0 <= count <= sentences.size

  claim is_part_of(heard_world(sentences, stays, count), full_world(sentences, count))
  claim every spell: Spell {
    every slot: Slot {
      spell.is_running(slot, heard_world(sentences, stays, count))
        == spell.is_heard(slot, sentences, stays, count)
    }
  }

  if count > 0 {
    sentence = sentences[count - 1]
    heard = heard_world(sentences, stays, count - 1)
    what_is_heard(sentences, stays, count - 1)
    changes_only_its_slot(:facing, sentence)
    changes_only_its_slot(:holding, sentence)
    if stays[count - 1] {
      a_part_is_enough(sentence, heard)
    } else {
      a_gap_leaves_a_part(sentence, heard)
    }
  }
}

proof fn has_what_it_needs(sentences: [Sentence], stays: [Bool], at: Int) {
  require is_closed(sentences, stays) and 0 <= at < sentences.size

  claim if stays[at] {
    sentences[at].event.can_happen(heard_world(sentences, stays, at))
  }

  what_is_heard(sentences, stays, at)
  if stays[at] {
    a_part_is_enough(sentences[at], heard_world(sentences, stays, at))
  }
}

proof fn ends_crowned(sentences: [Sentence], stays: [Bool]) {
  require is_closed(sentences, stays) and is_whole_tale(sentences)

  claim heard_world(sentences, stays, sentences.size) == World.ending(sentences[0].before.keeper)

  what_is_heard(sentences, stays, sentences.size)
}
