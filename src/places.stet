// The map of the tale, and those who might have stolen the crown.
import ./troubles { Trial }

pub table Place | title: Str                       | preposition: Str {
  mill          | "the mill"                       | "at"
  wood          | "the Thornwood"                  | "in"
  river         | "the Grey River"                 | "at"
  marsh         | "the Whispering Marsh"           | "in"
  pass          | "the High Pass"                  | "in"
  moor          | "Gallows Moor"                   | "on"
  giants_door   | "the giant's door"               | "at"
  giants_hall   | "the giant's hall"               | "in"
  cave_mouth    | "the mouth of the dragon's cave" | "at"
  dragons_den   | "the dragon's den"               | "in"
  tower_foot    | "the foot of the wizard's tower" | "at"
  wizards_study | "the wizard's study"             | "in"
  city_gate     | "the city gate"                  | "at"
  throne_room   | "the throne room"                | "in"

  // She only passes through these, in the middle of a journey.
  bridge        | "the mended bridge"              | "on"
  far_bank      | "the far bank of the Grey River" | "on"
  doorway       | "the giant's doorway"            | "in"
  tunnel        | "the dragon's tunnel"            | "in"
  stair         | "the wizard's winding stair"     | "on"
  high_street   | "the high street"                | "in"
}

// Where she is after the first beat of the journey from a place, and after the second.
pub table waypoints(from: Place) -> (Place, Place) {
  :river         => (:bridge, :far_bank)
  :giants_door   => (:doorway, :doorway)
  :cave_mouth    => (:tunnel, :tunnel)
  :dragons_den   => (:dragons_den, :cave_mouth)
  :tower_foot    => (:stair, :stair)
  :wizards_study => (:wizards_study, :tower_foot)
  :city_gate     => (:high_street, :high_street)
  else           => (from, from)
}

pub table Keeper | title: Str   | threshold: Place | lair: Place {
  giant          | "the giant"  | :giants_door     | :giants_hall
  dragon         | "the dragon" | :cave_mouth      | :dragons_den
  wizard         | "the wizard" | :tower_foot      | :wizards_study
}

// What keeps her from getting in, from taking the crown, and from getting out.
pub table defenses(keeper: Keeper) -> (Trial, Trial, Trial) {
  :giant  => (:high_latch, :wakeful_giant, :giants_cat)
  :dragon => (:boulder, :sprawling_dragon, :fire)
  :wizard => (:no_door, :frog_spell, :broom)
}

// The wild country that a road may cross.
pub table Land | place: Place | trial: Trial {
  wood         | :wood        | :thorns
  river        | :river       | :broken_bridge
  marsh        | :marsh       | :fog
  pass         | :pass        | :snowdrift
  moor         | :moor        | :black_hound
}

// She crosses two lands on the way to the lair, and a third on the way to the city.
pub data Route { first: Land, second: Land, homeward: Land }

pub spec fn Route.has_three_lands(self) -> Bool {
  @first != @second and @first != @homeward and @second != @homeward
}
