import ./places { Keeper, Route }
import ./samples { within_levels }
import ./sentence { Sentence, whole_tale }

const route = Route { first: :wood, second: :river, homeward: :moor }

test "the crown is taken in the middle of the middle act" {
  keeper = each(Keeper.all)
  start = World.beginning(keeper)
  (seek, win, _) = unfold(:get_crown(route), start, Dice.new(0))
  at_the_door = seek.after(start)
  expect at_the_door.place == keeper.threshold

  (enter, steal, _) = unfold(win, at_the_door, Dice.new(0))
  expect not steal.can_happen(at_the_door)
  expect steal.after(enter.after(at_the_door)).crown == :carried
}

test "a chapter's tool is out on loan only while the trial is being overcome" {
  met = Event.step(:meet(:trial(:jammed_wheel))).after(World.beginning(:giant))
  (borrow, use, give_back) = unfold(:overcome(:trial(:jammed_wheel)), met, Dice.new(0))
  expect not use.can_happen(met)

  lent = borrow.after(met)
  expect lent.holds(:tool_of(:person(:eel_catcher)))
  expect not borrow.can_happen(lent)
  expect not Event.step(:reach(:walk(:mill, :wood))).can_happen(use.after(lent))
  expect give_back.after(use.after(lent)) == World.beginning(:giant)
}

test "when every remedy is spoken for, a beat and a loan still open, with no new trouble" (
  count: u64,
) {
  var world = World.beginning(:giant)
  for snag in snags.Snag.all { world = world.with_trouble(:snag(snag), true) }
  for mishap in mishaps.at(:mill) { world = world.with_trouble(mishap, true) }
  for wish in prices(:creature(:ant)) { world = world.with_trouble(wish, true) }

  event = each(Event.beat(:pause(:hum), :first), Event.borrow(:creature(:ant)))
  expect unfold(event, world, Dice.new(count)) is (:step(:pause(_)), _, :step(:pause(_)))
}

test "a loan that has had one hitch goes through" (count: u64) {
  loan = Event.step(:take_loan(:person(:eel_catcher)))
  parts = unfold(loan, World.beginning(:giant), Dice.new(count), is_retold: true)
  expect parts is (:beat(_, _), :beat(_, _), :beat(_, _))
}

test "she doesn't hum just after the beat that takes her voice" {
  event = Event.beat(:meet(:snag(:lost_voice)), :first)
  (_, _, last) = unfold(event, World.beginning(:giant), Dice.new(u64(each(0..100))))
  expect last != :step(:pause(:hum))
}

fn expect_a_clear_handover(sentence: Sentence) {
  :step(step) | :beat(step, _) = sentence.event else return
  :take_loan(helper) | :give_back(helper) = step else return
  for trouble in sentence.before.troubles {
    match trouble {
      some(:chore(person)) => expect helper != :person(person)
      some(:wish(creature, _)) => expect helper != :creature(creature)
      some(:hitch(_, owner)) => expect helper != owner
      else => {}
    }
  }
}

test "no tool changes hands while its price is unpaid, or a hitch is holding it up" {
  for sentence in within_levels(whole_tale(each(1, 2, 17)), 9) { expect_a_clear_handover(sentence) }
}
