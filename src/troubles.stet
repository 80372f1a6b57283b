// What gets in her way, and what it takes to put each thing right.
import ./helpers { Creature, Helper, Person }
import ./hitches { Hitch }
import ./mishaps { Mishap }
import ./places { Place }
import ./powers { Power }
import ./snags { Snag }

// The great obstacle of a chapter. It lies where its helper lives.
pub table Trial       | helper: Person {
  jammed_wheel        | :eel_catcher
  thorns              | :woodcutter
  broken_bridge       | :boatwright
  fog                 | :peat_cutter
  snowdrift           | :hermit
  black_hound         | :shepherd
  high_latch          | :thatcher
  wakeful_giant       | :harper
  giants_cat          | :cook
  boulder             | :miner
  sprawling_dragon    | :knight
  fire                | :goblin
  no_door             | :painter
  frog_spell          | :apprentice
  broom               | :boot_boy
  sleeping_watch      | :crier
  doubting_chancellor | :goldsmith
}

// A chore or a wish is a price. The last three are the setbacks.
pub type Trouble =
  | trial(Trial)
  | chore(Person)           // what a person wants done in return for a loan
  | wish(Creature, Trifle)  // what a creature wants in return for one
  | snag(Snag)
  | mishap(Mishap)
  | hitch(Hitch, Helper)

// Things that belong to nobody. There's always another to be found, wherever she is.
pub table Trifle | noun: Str {
  button         | "button"
  bead           | "blue bead"
  hazelnut       | "hazelnut"
  ribbon         | "scrap of ribbon"
  pin            | "pin"
  string         | "bit of string"
  dock_leaf      | "dock leaf"
  rag            | "rag"
  mint           | "sprig of mint"
}

pub type Remedy = tool_of(Helper) | trifle(Trifle)

pub const remedy_count = Person.all.size + Creature.all.size + Trifle.all.size

pub fn Remedy.index(self) -> Int {
  match self {
    :tool_of(:person(person)) => Int(person)
    :tool_of(:creature(creature)) => Person.all.size + Int(creature)
    :trifle(trifle) => Person.all.size + Creature.all.size + Int(trifle)
  }
}

pub fn all_remedies() -> List<Remedy> {
  Person.all.map(person => Remedy.tool_of(:person(person)))
    + Creature.all.map(creature => Remedy.tool_of(:creature(creature)))
    + Trifle.all.map(trifle => Remedy.trifle(trifle))
}

expect all_remedies().map(remedy => remedy.index()) == List.filled_by(remedy_count, index => index)

pub fn Remedy.noun(self) -> Str {
  match self {
    :tool_of(helper) => helper.tool()
    :trifle(trifle) => trifle.noun
  }
}

pub fn Trouble.remedy(self) -> Remedy {
  match self {
    :trial(trial) => :tool_of(:person(trial.helper))
    :chore(person) => chore_remedy(person)
    :wish(_, trifle) => :trifle(trifle)
    :snag(snag) => snag.remedy
    :mishap(mishap) => mishap.remedy
    :hitch(hitch, _) => hitch.remedy
  }
}

// What she has to be able to do, to meet the trouble and to put it right.
pub fn Trouble.needs(self) -> [Power] {
  match self {
    :snag(snag) => snag.needs
    :mishap(mishap) => mishap.needs
    :hitch(hitch, _) => hitch.needs
    :trial(_) | :chore(_) | :wish(_, _) => []
  }
}

// A trouble stays in its own place, or with the helper whom it concerns.
pub fn Trouble.belongs_at(self, place: Place) -> Bool {
  match self {
    :trial(trial) => trial.helper.home == place
    :chore(person) => person.home == place
    :wish(creature, _) => Helper.creature(creature).is_found_at(place)
    :snag(_) => true
    :mishap(mishap) => mishap.place == place
    :hitch(_, helper) => helper.is_found_at(place)
  }
}

// A sudden trouble is upon her from its first beat, so it can't strike again while it's being told.
pub fn Trouble.is_sudden(self) -> Bool { self is :snag(_) | :mishap(_) | :hitch(_, _) }

pub table chore_remedy(person: Person) -> Remedy {
  :eel_catcher => :tool_of(:creature(:spider))
  :woodcutter  => :tool_of(:creature(:beetle))
  :boatwright  => :trifle(:button)
  :peat_cutter => :tool_of(:creature(:glow_worm))
  :hermit      => :tool_of(:creature(:hedgehog))
  :shepherd    => :tool_of(:creature(:cricket))
  :thatcher    => :tool_of(:creature(:field_mouse))
  :harper      => :tool_of(:creature(:dormouse))
  :cook        => :tool_of(:creature(:moth))
  :miner       => :tool_of(:creature(:woodpecker))
  :knight      => :tool_of(:creature(:ant))
  :goblin      => :tool_of(:creature(:snail))
  :painter     => :tool_of(:creature(:wren))
  :apprentice  => :tool_of(:creature(:toad))
  :boot_boy    => :tool_of(:creature(:squirrel))
  :crier       => :tool_of(:creature(:bee))
  :goldsmith   => :trifle(:pin)
}

// The tale is meant to go down to the finding of a button, so that's listed four times in seven.
// Neighbors take these in turn, so the buttons are spaced out, and seven is no multiple of three,
// as `Dice.turn` asks.
const wishes: List<Trifle> = [:button, :bead, :button, :hazelnut, :button, :ribbon, :button]

// What a helper might ask in return for a loan.
pub fn prices(helper: Helper) -> List<Trouble> {
  match helper {
    :person(person) => [:chore(person)]
    :creature(creature) => wishes.map(trifle => Trouble.wish(creature, trifle))
  }
}
