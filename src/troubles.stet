// What gets in her way, and what it takes to put each thing right.
import ./helpers { Helper, Person }

// The great obstacle of a chapter. It lies where its helper lives.
pub table Trial       | helper: Person {
  jammed_wheel        | :eel_catcher
  thorns              | :woodcutter
  broken_bridge       | :boatwright
  fog                 | :peat_cutter
  snowdrift           | :hermit
  black_hound         | :shepherd
  high_latch          | :thatcher
  wakeful_giant       | :harper
  giants_cat          | :cook
  boulder             | :miner
  sprawling_dragon    | :knight
  fire                | :goblin
  no_door             | :painter
  frog_spell          | :apprentice
  broom               | :boot_boy
  sleeping_watch      | :crier
  doubting_chancellor | :goldsmith
}

pub type Trouble = trial(Trial)

pub type Remedy = tool_of(Helper)

pub const remedy_count = Person.all.size

pub fn Remedy.index(self) -> Int {
  match self {
    :tool_of(:person(person)) => Int(person)
  }
}

pub fn Trouble.remedy(self) -> Remedy {
  match self {
    :trial(trial) => :tool_of(:person(trial.helper))
  }
}
