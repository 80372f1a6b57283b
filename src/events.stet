// What a sentence can say happened: what has to be true before it, and what is true after it.
import ./address { Part }
import ./gestures { Gesture }
import ./helpers { Helper }
import ./places { Place, Route, waypoints }
import ./troubles { Trial, Trifle, Trouble }
import ./world { World }

// The lasting changes, which no later sentence undoes.
pub type Milestone = walk(Place, Place) | take_crown | be_crowned

pub fn Milestone.can_happen(self, world: World) -> Bool {
  if not world.is_settled() { return false }

  match self {
    :walk(from, _) => world.place == from
    :take_crown => world.place == world.keeper.lair and world.crown == :stolen
    :be_crowned => world.place == :throne_room and world.crown == :carried
  }
}

pub fn Milestone.after(self, world: World) -> World {
  match self {
    :walk(_, to) => World { ..world, place: to }
    :take_crown => World { ..world, crown: :carried }
    :be_crowned => World { ..world, crown: :worn }
  }
}

// A single thing that she does.
pub type Step =
  | reach(Milestone)
  | meet(Trouble)
  | remedy(Trouble)
  | take_loan(Helper)
  | give_back(Helper)
  | find(Trifle)
  | part_with(Trifle, Trouble)  // once it has served for that trouble
  | pause(Gesture)

pub fn Step.can_happen(self, world: World) -> Bool {
  match self {
    :reach(milestone) => milestone.can_happen(world)
    :meet(trouble) =>
      world.trouble_needing(trouble.remedy()) is none and world.allows(trouble.needs())
    :remedy(trouble) =>
      world.faces(trouble) and world.holds(trouble.remedy()) and world.is_fit_for(trouble)
    :take_loan(helper) => world.can_get(:tool_of(helper))
    :give_back(helper) => world.holds(:tool_of(helper)) and helper.is_found_at(world.place)
    :find(trifle) => world.can_get(:trifle(trifle))
    :part_with(trifle, _) => world.holds(:trifle(trifle))
    :pause(gesture) => world.allows(gesture.needs)
  }
}

pub fn Step.after(self, world: World) -> World {
  match self {
    :reach(milestone) => milestone.after(world)
    :meet(trouble) => world.with_trouble(trouble, true)
    :remedy(trouble) => world.with_trouble(trouble, false)
    :take_loan(helper) => world.with_in_hand(:tool_of(helper), true)
    :give_back(helper) => world.with_in_hand(:tool_of(helper), false)
    :find(trifle) => world.with_in_hand(:trifle(trifle), true)
    :part_with(trifle, _) => world.with_in_hand(:trifle(trifle), false)
    :pause(_) => world
  }
}

// Each beat of a journey is a shorter walk, which may leave her in the same place.
fn leg(from: Place, to: Place, beat: Part) -> Milestone {
  (near, far) = waypoints(from)
  match beat {
    :first => :walk(from, near)
    :second => :walk(near, far)
    :third => :walk(far, to)
  }
}

// The beat that makes any other step's change. The other two change nothing.
fn Step.deciding_beat(self) -> Part {
  if self is :meet(trouble) and trouble.is_sudden() { :first } else { :third }
}

// From the largest to the smallest.
pub type Event =
  | get_crown(Route)
  | seek_crown(Route)
  | win_crown(Route)
  | bring_crown_home(Route)
  | chapter(Trial, Milestone)
  | overcome(Trouble)  // getting the remedy, using it, and being done with it
  | borrow(Helper)     // asking, paying the price, and taking the loan
  | step(Step)
  | beat(Step, Part)  // a third of a step

// The three acts meet at these two points.
fn outside_lair(world: World) -> World {
  World { ..World.beginning(world.keeper), place: world.keeper.threshold }
}

fn clear_of_lair(world: World, route: Route) -> World {
  World { ..World.beginning(world.keeper), place: route.homeward.place, crown: :carried }
}

// The trouble that she is meeting or putting right.
fn Event.trouble(self) -> Trouble? {
  if self is :overcome(trouble) { return trouble }

  :step(step) | :beat(step, _) = self else return none
  :meet(trouble) | :remedy(trouble) | :part_with(_, trouble) = step else return none
  trouble
}

pub fn Event.can_happen(self, world: World) -> Bool {
  if @trouble() is some(trouble) and not trouble.belongs_at(world.place) { return false }

  match self {
    :get_crown(_) | :seek_crown(_) => world == World.beginning(world.keeper)
    :win_crown(_) => world == outside_lair(world)
    :bring_crown_home(route) => world == clear_of_lair(world, route)
    :chapter(trial, milestone) => world.place == trial.helper.home and milestone.can_happen(world)
    :overcome(trouble) =>
      world.faces(trouble) and world.can_get(trouble.remedy()) and world.is_fit_for(trouble)
    :borrow(helper) => world.can_get(:tool_of(helper))
    :beat(:meet(trouble), :second | :third) if trouble.is_sudden() => world.faces(trouble)
    :beat(:reach(:walk(from, to)), beat) => leg(from, to, beat).can_happen(world)
    :step(step) | :beat(step, _) => step.can_happen(world)
  }
}

pub fn Event.after(self, world: World) -> World {
  match self {
    :get_crown(_) | :bring_crown_home(_) => World.ending(world.keeper)
    :seek_crown(_) => outside_lair(world)
    :win_crown(route) => clear_of_lair(world, route)
    :chapter(_, milestone) => milestone.after(world)
    :overcome(trouble) => world.with_trouble(trouble, false)
    :borrow(helper) => world.with_in_hand(:tool_of(helper), true)
    :step(step) => step.after(world)
    :beat(:reach(:walk(from, to)), beat) => leg(from, to, beat).after(world)
    :beat(step, beat) => if beat == step.deciding_beat() { step.after(world) } else { world }
  }
}
