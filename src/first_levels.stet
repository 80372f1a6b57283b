// The promise that no setback strikes twice in the first five levels. The proof works out what kind
// of event each short number has, and finds just one number for each setback. Nothing here runs.
import ./address { Part }
import ./events { Event, Milestone, Step }
import ./gestures { Manner }
import ./luck { Lot }
import ./mishaps
import ./places { Keeper, Route, defenses }
import ./sentence { Sentence, whole_tale }
import ./troubles { Trial, Trouble }
import ./unfold { choose_setback }
import ./world { World }

spec fn strikes(event: Event, trouble: Trouble) -> Bool {
  event is :step(:meet(met)) | :beat(:meet(met), _) and met == trouble
}

// This covers prices too. A chapter's trial is left out, since it's told both whole and in beats
// within five levels.
pub proof fn no_setback_strikes_twice(seed: Int, setback: Trouble, a: [Part], b: [Part]) {
  require a.size <= 5 and b.size <= 5 and setback is not :trial(_)
  require whole_tale(seed).at(a) is some(one) and strikes(one.event, setback)
  require whole_tale(seed).at(b) is some(other) and strikes(other.event, setback)

  claim a == b

  whole = whole_tale(seed)
  if whole.event is :get_crown(route) {
    plot = Plot { keeper: whole.before.keeper, route, cut: whole.cut }
    each_follows(plot, whole, a)
    each_follows(plot, whole, b)
    is_due_once(plot, setback, a, b)
  }
}

data Plot { keeper: Keeper, route: Route, cut: u8 }

spec fn Plot.trial(self, act: Part, chapter: Part) -> Trial {
  match (act, chapter) {
    (:first, :first) => :jammed_wheel
    (:first, :second) => @route.first.trial
    (:first, :third) => @route.second.trial
    (:second, :first) => defenses(@keeper).0
    (:second, :second) => defenses(@keeper).1
    (:second, :third) => defenses(@keeper).2
    (:third, :first) => @route.homeward.trial
    (:third, :second) => :sleeping_watch
    (:third, :third) => :doubting_chancellor
  }
}

spec fn closes(milestone: Milestone, act: Part, chapter: Part) -> Bool {
  match (act, chapter) {
    (:second, :second) => milestone == :take_crown
    (:third, :third) => milestone == :be_crowned
    else => milestone is :walk(_, _)
  }
}

spec fn manner_at(act: Part, chapter: Part, step: Part, beat: Part) -> Manner {
  if step == :first or (act, chapter) == (:third, :third) { return :watching }
  if (act, chapter) == (:second, :second) and beat != :first { :handling } else { :moving }
}

// The trouble may hold up the sentence with these four digits.
spec fn Plot.is_due(
  self,
  trouble: Trouble,
  act: Part,
  chapter: Part,
  step: Part,
  beat: Part,
) -> Bool {
  lender = @trial(act, chapter).helper
  lot = luck.deal([act, chapter, step, beat], @cut)
  match trouble {
    :trial(_) | :wish(_, _) => false
    :chore(person) => step == :second and beat == :first and person == lender
    :hitch(_, owner) => step == :second and beat == :third and owner == :person(lender)
    :snag(snag) => step != :second
      and snag.hinders == manner_at(act, chapter, step, beat)
      and lot is some(:snag(dice))
      and Int(snag) % 5 == dice.turn(5)
    :mishap(mishap) => step != :second
      and mishap.place == lender.home
      and lot is some(:mishap(dice))
      and Int(mishap) % 4 == dice.turn(4)
  }
}

spec fn Plot.is_due_at(self, trouble: Trouble, address: [Part]) -> Bool {
  address is [act, chapter, step, beat, :first] and @is_due(trouble, act, chapter, step, beat)
}

// It's the step that begins the chapter, or the one that ends it.
spec fn Plot.has_step(self, told: Step, act: Part, chapter: Part, step: Part) -> Bool {
  if step == :first { return told == :meet(:trial(@trial(act, chapter))) }
  told is :reach(milestone) and closes(milestone, act, chapter)
}

spec fn Plot.is_followed_by(self, sentence: Sentence) -> Bool {
  event = sentence.event
  world = sentence.before
  sentence.cut == @cut and world.keeper == @keeper and match sentence.address {
    [] => event == :get_crown(@route)
    [:first] => event == :seek_crown(@route)
    [:second] => event == :win_crown(@route)
    [:third] => event == :bring_crown_home(@route)
    [act, chapter] => event is :chapter(trial, milestone)
      and trial == @trial(act, chapter)
      and closes(milestone, act, chapter)
    [act, chapter, :second] => event == :overcome(:trial(@trial(act, chapter)))
    [act, chapter, step] => event is :step(told)
      and @has_step(told, act, chapter, step)
      and world.is_settled()
      and world.place == @trial(act, chapter).helper.home
    [act, chapter, :second, :first] => event == :borrow(:person(@trial(act, chapter).helper))
    [act, chapter, :second, :second] => event == :step(:remedy(:trial(@trial(act, chapter))))
    [act, chapter, :second, :third] =>
      event == :step(:give_back(:person(@trial(act, chapter).helper)))
    [act, chapter, step, beat] => event is :beat(told, which)
      and which == beat
      and @has_step(told, act, chapter, step)
      and world.is_settled()
      and if luck.deal(sentence.address, @cut) is some(:mishap(_)) {
        world.place == @trial(act, chapter).helper.home
      }
    else => if event is :step(:meet(trouble)) | :beat(:meet(trouble), _) {
      trouble is :trial(_) or @is_due_at(trouble, sentence.address)
    }
  }
}

proof fn each_follows(plot: Plot, sentence: Sentence, address: [Part]) {
  require plot.is_followed_by(sentence) and sentence.address.size + address.size <= 5

  claim if sentence.at(address) is some(found) {
    plot.is_followed_by(found) and found.address == sentence.address + address
  }

  decreases address.size

  if address.size > 0 {
    a_part_follows(plot, sentence, address[0])
    each_follows(plot, sentence.part(address[0]), address[1..])
  }
}

proof fn a_part_follows(plot: Plot, sentence: Sentence, part: Part) {
  require plot.is_followed_by(sentence) and sentence.address.size < 5

  claim plot.is_followed_by(sentence.part(part))

  match sentence.address {
    [act, chapter, step] => a_beat_follows(plot, sentence, act, chapter, step, part)
    [_, _, :second, _] => a_cure_follows(plot, sentence, part)
    [act, chapter, step, beat] => a_setback_is_due(plot, sentence, act, chapter, step, beat)
    else => a_step_follows(plot, sentence, part)
  }
}

proof fn a_step_follows(plot: Plot, sentence: Sentence, part: Part) {
  require plot.is_followed_by(sentence) and sentence.address.size < 3

  claim plot.is_followed_by(sentence.part(part))
}

proof fn a_beat_follows(
  plot: Plot,
  sentence: Sentence,
  act: Part,
  chapter: Part,
  step: Part,
  part: Part,
) {
  require plot.is_followed_by(sentence) and sentence.address == [act, chapter, step]

  claim plot.is_followed_by(sentence.part(part))
}

proof fn a_cure_follows(plot: Plot, sentence: Sentence, part: Part) {
  require plot.is_followed_by(sentence) and sentence.address is [_, _, :second, _]

  claim plot.is_followed_by(sentence.part(part))
}

proof fn a_setback_is_due(
  plot: Plot,
  sentence: Sentence,
  act: Part,
  chapter: Part,
  step: Part,
  beat: Part,
) {
  require plot.is_followed_by(sentence) and sentence.address == [act, chapter, step, beat]
  require step != :second

  claim if sentence.part(:first).event is :step(:meet(trouble)) {
    plot.is_due(trouble, act, chapter, step, beat)
  }

  if sentence.event is :beat(told, _) and luck.deal(sentence.address, plot.cut) is some(lot) {
    doing = manner_at(act, chapter, step, beat)
    a_snag_goes_by_its_position(told, doing, sentence.before, lot)
    a_mishap_goes_by_its_position(told, doing, sentence.before, lot)
  }
}

// With no errand in hand, no setback is ruled out.
proof fn a_snag_goes_by_its_position(step: Step, doing: Manner, world: World, lot: Lot) {
  require world.is_settled() and step is :meet(:trial(_)) | :reach(_)

  claim if lot is :snag(dice) {
    choose_setback(lot, step, doing, world) is some(:snag(snag))
      and snag.hinders == doing
      and Int(snag) % 5 == dice.turn(5)
  }
}

proof fn a_mishap_goes_by_its_position(step: Step, doing: Manner, world: World, lot: Lot) {
  require world.is_settled() and step is :meet(:trial(_)) | :reach(_)

  claim if lot is :mishap(dice) and choose_setback(lot, step, doing, world) is some(trouble) {
    trouble is :mishap(mishap) and mishap.place == world.place and Int(mishap) % 4 == dice.turn(4)
  }

  own = mishaps.at(world.place)
  prove every mishap in own { step != :meet(mishap) and world.has_room_for(mishap) }
}

proof fn is_due_once(plot: Plot, trouble: Trouble, a: [Part], b: [Part]) {
  require plot.route.has_three_lands()
  require plot.is_due_at(trouble, a) and plot.is_due_at(trouble, b)

  claim a == b
}
