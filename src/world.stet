// What is true at one point in the tale.
import ./places { Keeper, Place }
import ./powers { Power }
import ./troubles { Remedy, Trouble, remedy_count }

pub type Crown = stolen | carried | worn

// The two arrays have an item for each remedy, so a remedy is wanted for one trouble at a time.
pub data World {
  keeper: Keeper,  // who stole the crown
  place: Place,    // where the miller's daughter is
  crown: Crown,
  troubles: [Trouble?; remedy_count] = [none; remedy_count],  // what she has yet to put right
  in_hand: [Bool; remedy_count] = [false; remedy_count],      // any other tool is with its owner
}

pub fn World.beginning(keeper: Keeper) -> World { World { keeper, place: :mill, crown: :stolen } }

pub fn World.ending(keeper: Keeper) -> World { World { keeper, place: :throne_room, crown: :worn } }

// She has no errand in hand, and owes nothing.
pub fn World.is_settled(self) -> Bool {
  self == World { keeper: @keeper, place: @place, crown: @crown }
}

pub fn World.holds(self, remedy: Remedy) -> Bool { @in_hand[remedy.index()] }

pub fn World.is_within_reach(self, remedy: Remedy) -> Bool {
  match remedy {
    :tool_of(helper) => helper.is_found_at(@place)
    :trifle(_) => true
  }
}

pub fn World.can_get(self, remedy: Remedy) -> Bool {
  @is_within_reach(remedy) and not @holds(remedy)
}

pub fn World.trouble_needing(self, remedy: Remedy) -> Trouble? { @troubles[remedy.index()] }

pub fn World.faces(self, trouble: Trouble) -> Bool { @trouble_needing(trouble.remedy()) == trouble }

pub fn World.can(self, power: Power) -> Bool {
  not @troubles.any(faced => faced is some(trouble) and powers.taken_by(trouble) == power)
}

pub fn World.allows(self, needs: [Power]) -> Bool { needs.all(power => @can(power)) }

// No other trouble has taken away a power that this one calls for.
pub fn World.is_fit_for(self, trouble: Trouble) -> Bool {
  @with_trouble(trouble, false).allows(trouble.needs())
}

// A trouble is only brought into the tale if it belongs where she is, its remedy is there to be had
// and isn't spoken for, and she is in a state to deal with it.
pub fn World.has_room_for(self, trouble: Trouble) -> Bool {
  trouble.belongs_at(@place)
    and @trouble_needing(trouble.remedy()) is none
    and @can_get(trouble.remedy())
    and @allows(trouble.needs())
}

pub fn World.with_in_hand(self, remedy: Remedy, is_held: Bool) -> World {
  var next = self
  next.in_hand[remedy.index()] = is_held
  next
}

pub fn World.with_trouble(self, trouble: Trouble, is_faced: Bool) -> World {
  var next = self
  next.troubles[trouble.remedy().index()] = if is_faced { trouble } else { none }
  next
}
