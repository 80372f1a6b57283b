// The answer to "how?": the three smaller events that an event is made of.
import ./address { Part }
import ./dice { Dice }
import ./events { Event, Step }
import ./gestures { Manner }
import ./hitches
import ./luck { Lot }
import ./mishaps
import ./places { defenses }
import ./snags
import ./troubles { Trouble, prices }
import ./world { World }

pub type Parts = (Event, Event, Event)

// Each part can happen in its turn, and together they leave the world just as the whole does.
pub spec fn fits(parts: Parts, whole: Event, world: World) -> Bool {
  second_world = parts.0.after(world)
  third_world = parts.1.after(second_world)

  parts.0.can_happen(world)
    and parts.1.can_happen(second_world)
    and parts.2.can_happen(third_world)
    and parts.2.after(third_world) == whole.after(world)
}

// A trouble is put right before whatever it holds up, such as a loan that has a price.
spec fn cures_at_once(parts: Parts) -> Bool {
  (if parts.0 is :step(:meet(trouble)) { parts.1 == :overcome(trouble) })
    and parts.1 is not :step(:meet(_))
    and parts.2 is not :step(:meet(_))
}

// `is_retold` says that the event has just been held up once already. A beat that hasn't been
// `dealt` a lot rolls for one.
pub fn unfold(
  event: Event,
  world: World,
  dice: Dice,
  is_retold: Bool = false,
  dealt: Lot? = none,
) -> Parts {
  claim if event.can_happen(world) { fits(result, event, world) }
  claim cures_at_once(result)

  keeper = world.keeper
  match event {
    :get_crown(route) => (:seek_crown(route), :win_crown(route), :bring_crown_home(route))
    :seek_crown(route) => (
      :chapter(:jammed_wheel, :walk(:mill, route.first.place)),
      :chapter(route.first.trial, :walk(route.first.place, route.second.place)),
      :chapter(route.second.trial, :walk(route.second.place, keeper.threshold)),
    )
    :win_crown(route) => {
      (way_in, guard, way_out) = defenses(keeper)
      (
        :chapter(way_in, :walk(keeper.threshold, keeper.lair)),
        :chapter(guard, :take_crown),
        :chapter(way_out, :walk(keeper.lair, route.homeward.place)),
      )
    }
    :bring_crown_home(route) => (
      :chapter(route.homeward.trial, :walk(route.homeward.place, :city_gate)),
      :chapter(:sleeping_watch, :walk(:city_gate, :throne_room)),
      :chapter(:doubting_chancellor, :be_crowned),
    )
    :chapter(trial, milestone) =>
      (:step(:meet(:trial(trial))), :overcome(:trial(trial)), :step(:reach(milestone)))
    :overcome(trouble) => match trouble.remedy() {
      :tool_of(helper) => (:borrow(helper), :step(:remedy(trouble)), :step(:give_back(helper)))
      :trifle(trifle) =>
        (:step(:find(trifle)), :step(:remedy(trouble)), :step(:part_with(trifle, trouble)))
    }
    :borrow(helper) => {
      loan = Event.step(:take_loan(helper))
      price = choose_trouble(prices(helper), world, dice)
        else return slow_down(loan, :speaking, world, dice)
      set_back(loan, price)
    }
    :step(step) => {
      if not is_retold
          and choose_trouble(possible_hitches(step), world, dice) is some(hitch)
          and dice.one_in(2) {
        return set_back(event, hitch)
      }

      (:beat(step, :first), :beat(step, :second), :beat(step, :third))
    }
    :beat(step, beat) => {
      doing = manner(step, beat, dice)
      if choose_setback(dealt else luck.roll(dice), step, doing, world) is some(setback) {
        set_back(event, setback)
      } else {
        slow_down(event, doing, world, dice)
      }
    }
  }
}

fn possible_hitches(step: Step) -> List<Trouble> {
  match step {
    :take_loan(helper) => hitches.delaying(:lending, helper)
    :give_back(helper) => hitches.delaying(:returning, helper)
    else => []
  }
}

// What holds up one beat of a step, if anything does.
pub fn choose_setback(lot: Lot, step: Step, doing: Manner, world: World) -> Trouble? {
  claim if result is some(trouble) { world.has_room_for(trouble) }

  (setbacks, dice) = match lot {
    :snag(which) => (snags.hindering(doing), which)
    :mishap(which) => (mishaps.at(world.place), which)
    :calm => return none
  }

  choose_trouble(setbacks.filter(setback => step != :meet(setback)), world, dice)
}

// Returns none if the world has room for none of them.
fn choose_trouble(troubles: [Trouble], world: World, dice: Dice) -> Trouble? {
  claim if result is some(trouble) { world.has_room_for(trouble) and troubles.has(trouble) }

  possible = troubles.filter(trouble => world.has_room_for(trouble))
  if possible.is_empty() { none } else { possible[dice.turn(possible.size)] }
}

// A trouble comes and goes before the event.
fn set_back(event: Event, trouble: Trouble) -> Parts {
  (:step(:meet(trouble)), :overcome(trouble), event)
}

// The event is told between two gestures. There are always some that she can make, so the tale
// never runs out of ways to open.
fn slow_down(event: Event, manner: Manner, world: World, dice: Dice) -> Parts {
  before = dice.pick(gestures.possible(manner, world))
  after = dice.pick(gestures.possible(none, event.after(world)))
  (:step(:pause(before)), event, :step(:pause(after)))
}

fn manner(step: Step, beat: Part, dice: Dice) -> Manner {
  match step {
    :reach(:walk(_, _)) => :moving
    :reach(:take_crown) => if beat == :first { :moving } else { :handling }
    :reach(:be_crowned) => :watching
    :meet(trouble) => if trouble is :chore(_) | :wish(_, _) and beat == :second {
      :speaking
    } else {
      :watching
    }
    :remedy(_) | :part_with(_, _) => :handling
    :take_loan(_) | :give_back(_) | :find(_) => if beat == :third { :handling } else { :watching }
    :pause(gesture) => gesture.leads_to else dice.pick(Manner.all)
  }
}
