// Those who help her. Each has one tool to lend.
import ./places { Place }

// People stay at home.
pub table Person | title: Str           | tool: Str         | home: Place {
  eel_catcher    | "the eel-catcher"    | "boathook"        | :mill
  woodcutter     | "the woodcutter"     | "billhook"        | :wood
  boatwright     | "the boatwright"     | "mallet"          | :river
  peat_cutter    | "the peat-cutter"    | "pair of bellows" | :marsh
  hermit         | "the hermit"         | "shovel"          | :pass
  shepherd       | "the shepherd"       | "whistle"         | :moor
  thatcher       | "the thatcher"       | "ladder"          | :giants_door
  harper         | "the giant's harper" | "harp"            | :giants_hall
  cook           | "the giant's cook"   | "ladle"           | :giants_hall
  miner          | "the miner"          | "crowbar"         | :cave_mouth
  knight         | "the rusty knight"   | "lance"           | :dragons_den
  goblin         | "the goblin"         | "bucket"          | :dragons_den
  painter        | "the sign painter"   | "paintbrush"      | :tower_foot
  apprentice     | "the apprentice"     | "shaving mirror"  | :wizards_study
  boot_boy       | "the boot boy"       | "clothesline"     | :wizards_study
  crier          | "the town crier"     | "handbell"        | :city_gate
  goldsmith      | "the goldsmith"      | "touchstone"      | :throne_room
}

// Creatures turn up wherever she is, and so their tools are borrowed again and again.
pub table Creature | title: Str        | tool: Str {
  field_mouse      | "the field mouse" | "needle"
  spider           | "the spider"      | "reel of silk"
  hedgehog         | "the hedgehog"    | "comb"
  wren             | "the wren"        | "feather"
  toad             | "the toad"        | "flask"
  glow_worm        | "the glow-worm"   | "lantern"
  beetle           | "the beetle"      | "pair of tweezers"
  bee              | "the bumblebee"   | "honey pot"
  moth             | "the moth"        | "fan"
  mole             | "the mole"        | "spoon"
  cricket          | "the cricket"     | "fiddle"
  dormouse         | "the dormouse"    | "muff"
  squirrel         | "the squirrel"    | "brush"
  snail            | "the snail"       | "jar of salve"
  woodpecker       | "the woodpecker"  | "hammer"
  ant              | "the ant"         | "oil can"
}

pub type Helper = person(Person) | creature(Creature)

pub fn Helper.title(self) -> Str {
  match self {
    :person(person) => person.title
    :creature(creature) => creature.title
  }
}

pub fn Helper.tool(self) -> Str {
  match self {
    :person(person) => person.tool
    :creature(creature) => creature.tool
  }
}

pub fn Helper.is_found_at(self, place: Place) -> Bool {
  match self {
    :person(person) => person.home == place
    :creature(_) => true
  }
}
