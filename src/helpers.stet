// Those who help her. Each has one tool to lend.
import ./places { Place }

// People stay at home.
pub table Person | title: Str           | tool: Str         | home: Place {
  eel_catcher    | "the eel-catcher"    | "boathook"        | :mill
  woodcutter     | "the woodcutter"     | "billhook"        | :wood
  boatwright     | "the boatwright"     | "mallet"          | :river
  peat_cutter    | "the peat-cutter"    | "pair of bellows" | :marsh
  hermit         | "the hermit"         | "shovel"          | :pass
  shepherd       | "the shepherd"       | "whistle"         | :moor
  thatcher       | "the thatcher"       | "ladder"          | :giants_door
  harper         | "the giant's harper" | "harp"            | :giants_hall
  cook           | "the giant's cook"   | "ladle"           | :giants_hall
  miner          | "the miner"          | "crowbar"         | :cave_mouth
  knight         | "the rusty knight"   | "lance"           | :dragons_den
  goblin         | "the goblin"         | "bucket"          | :dragons_den
  painter        | "the sign painter"   | "paintbrush"      | :tower_foot
  apprentice     | "the apprentice"     | "shaving mirror"  | :wizards_study
  boot_boy       | "the boot boy"       | "clothesline"     | :wizards_study
  crier          | "the town crier"     | "handbell"        | :city_gate
  goldsmith      | "the goldsmith"      | "touchstone"      | :throne_room
}

// Creatures lend their tools again and again. One that has no home turns up wherever she is.
pub table Creature | title: Str        | tool: Str          | home: Place? {
  field_mouse      | "the field mouse" | "needle"           | none
  spider           | "the spider"      | "reel of silk"     | none
  hedgehog         | "the hedgehog"    | "comb"             | none
  wren             | "the wren"        | "feather"          | none
  toad             | "the toad"        | "flask"            | none
  glow_worm        | "the glow-worm"   | "lantern"          | none
  beetle           | "the beetle"      | "pair of tweezers" | none
  bee              | "the bumblebee"   | "honey pot"        | none
  moth             | "the moth"        | "fan"              | none
  mole             | "the mole"        | "spoon"            | none
  cricket          | "the cricket"     | "fiddle"           | none
  dormouse         | "the dormouse"    | "muff"             | none
  squirrel         | "the squirrel"    | "brush"            | none
  snail            | "the snail"       | "jar of salve"     | none
  woodpecker       | "the woodpecker"  | "hammer"           | none
  ant              | "the ant"         | "oil can"          | none
  weevil           | "the weevil"      | "bodkin"           | :mill
  woodlouse        | "the woodlouse"   | "stick of chalk"   | :wood
  water_vole       | "the water vole"  | "paddle"           | :river
  newt             | "the newt"        | "candle snuffer"   | :marsh
  marmot           | "the marmot"      | "ice pick"         | :pass
  leveret          | "the leveret"     | "compass"          | :moor
  shrew            | "the shrew"       | "sponge"           | :giants_door
  silverfish       | "the silverfish"  | "toasting fork"    | :giants_hall
  lizard           | "the lizard"      | "trowel"           | :cave_mouth
  salamander       | "the salamander"  | "pair of tongs"    | :dragons_den
  ladybird         | "the ladybird"    | "pair of shears"   | :tower_foot
  bookworm         | "the bookworm"    | "blotter"          | :wizards_study
  sparrow          | "the sparrow"     | "rake"             | :city_gate
  lapdog           | "the lapdog"      | "flatiron"         | :throne_room
}

pub type Helper = person(Person) | creature(Creature)

pub fn Helper.title(self) -> Str {
  match self {
    :person(person) => person.title
    :creature(creature) => creature.title
  }
}

pub fn Helper.tool(self) -> Str {
  match self {
    :person(person) => person.tool
    :creature(creature) => creature.tool
  }
}

pub fn Helper.is_found_at(self, place: Place) -> Bool {
  match self {
    :person(person) => person.home == place
    :creature(creature) => creature.home is none or creature.home == place
  }
}
