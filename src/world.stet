// What is true at one point in the tale.
import ./places { Keeper, Place }

pub type Crown = stolen | carried | worn

pub data World {
  keeper: Keeper,  // who stole the crown
  place: Place,    // where the miller's daughter is
  crown: Crown,
}

pub fn World.beginning(keeper: Keeper) -> World { World { keeper, place: :mill, crown: :stolen } }

pub fn World.ending(keeper: Keeper) -> World { World { keeper, place: :throne_room, crown: :worn } }
