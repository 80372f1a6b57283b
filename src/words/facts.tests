// Reads the English of `facts` back, and compares what it says with what's tracked.
import ../dice { Dice }
import ../helpers { Creature, Person }
import ../places { Keeper, Place }
import ../troubles { Trifle }
import ../world { Crown }
import ./trouble_scripts { script_for }

type Fact =
  | is_at(Place)
  | stolen_by(Keeper)
  | carries_crown
  | wears_crown
  | faces(Trouble)
  | holds(Remedy)
  | owes_nothing

// The word that a reader of the tale knows each trouble by.
table trial_word(trial: Trial) -> Str {
  :jammed_wheel        => "wheel"
  :thorns              => "thorns"
  :broken_bridge       => "bridge"
  :fog                 => "fog"
  :snowdrift           => "snow"
  :black_hound         => "hound"
  :high_latch          => "latch"
  :wakeful_giant       => "wake"
  :giants_cat          => "cat"
  :boulder             => "boulder"
  :sprawling_dragon    => "dragon"
  :fire                => "fire"
  :no_door             => "door"
  :frog_spell          => "wizard "
  :broom               => "broom"
  :sleeping_watch      => "watch"
  :doubting_chancellor => "chancellor"
}

table snag_word(snag: Snag) -> Str {
  :stone_in_boot   => "stone"
  :broken_lace     => "bootlace"
  :torn_hem        => "hem"
  :loose_heel      => "heel"
  :blister         => "blister"
  :hiccups         => "hiccups"
  :runny_nose      => "nose"
  :blush           => "blush"
  :lost_voice      => "throat"
  :lost_nerve      => "heart"
  :splinter        => "splinter"
  :numb_fingers    => "numb"
  :flapping_cuff   => "cuff"
  :trailing_shawl  => "shawl"
  :skinned_knuckle => "knuckle"
  :hair_in_eyes    => "hair"
  :speck_in_eye    => "speck"
  :drowsiness      => "sleep"
  :shadow          => "shadow"
  :cobweb          => "cobweb"
}

table mishap_word(mishap: Mishap) -> Str {
  :split_sack       => "flour sack"
  :swinging_hoist   => "hoist"
  :mixed_grain      => "barley"
  :sprung_hoop      => "bran tub"
  :shifting_trees   => "trees"
  :wasps            => "wasps"
  :fairy_ring       => "fairy ring"
  :fallen_owlet     => "owlet"
  :swan             => "swan"
  :crumbling_bank   => "riverbank"
  :stranded_salmon  => "salmon"
  :giddiness        => "giddy"
  :wisp             => "will-o'-the-wisp"
  :leech            => "leech"
  :marsh_gas        => "marsh gas"
  :gossiping_reeds  => "gossip"
  :black_ice        => "black ice"
  :echo             => "echo"
  :thin_air         => "mountain air"
  :loose_icicles    => "icicles"
  :pixie            => "pixie"
  :ghost            => "ghost"
  :snare            => "snare"
  :midges           => "midges"
  :spilt_milk       => "milk"
  :wormhole_gale    => "gale"
  :bell_wire        => "doorbell"
  :giants_sock      => "sock"
  :mousetrap        => "mousetrap"
  :pepper           => "sneeze"
  :runaway_pea      => "pea"
  :gravy_tracks     => "gravy"
  :steam_jet        => "steam"
  :old_bones        => "bones"
  :smoking_soles    => "soles"
  :vulture          => "vulture"
  :live_coal        => "coal"
  :sliding_coins    => "coins"
  :greed            => "greed"
  :music_box        => "music box"
  :creeper          => "creeper"
  :gargoyle         => "gargoyle"
  :mandrake         => "mandrake"
  :cows_tail        => "tail"
  :inkblot          => "inkblot"
  :biting_book      => "book"
  :brass_moon       => "moon"
  :skull            => "skull"
  :turnips          => "turnips"
  :peddler          => "peddler"
  :likeness         => "pie thief"
  :geese            => "geese"
  :rucked_carpet    => "carpet"
  :swooning_duchess => "duchess"
  :jester           => "jester"
  :rosette          => "rosette"
}

fn hitch_signs(hitch: Hitch, helper: Helper) -> List<Text> {
  tool = "the {helper.tool()} "
  match hitch {
    :tangled => [tool, "is tangled"]
    :dusty => [tool, "in dust"]
    :mislaid => [tool, "{helper.title()} has mislaid"]
    :caterpillar => [tool, "a caterpillar"]
    :second_thoughts => [helper.title(), "is having second thoughts"]
    :smeared => [tool, "a smear"]
    :burrs => [tool, "are burrs"]
    :napping => [helper.title(), "is asleep"]
    :stuck_fast => [tool, "is stuck"]
    :moping => [helper.title(), "is moping"]
  }
}

// A sentence states a fact if it has all of these.
fn Fact.signs(self) -> List<Text> {
  match self {
    :is_at(place) => ["she is {place.preposition} {place.title.lower_ascii()} "]
    :stolen_by(keeper) => ["the {keeper.name} has the crown"]
    :carries_crown => ["she is carrying the crown"]
    :wears_crown => ["she is wearing the crown"]
    :faces(:trial(trial)) => ["she has yet to", trial_word(trial)]
    :faces(:chore(person)) => [person.title, "is waiting"]
    :faces(:wish(creature, trifle)) => ["{creature.title} wants", " {trifle.noun} "]
    :faces(:snag(snag)) => ["she is troubled", snag_word(snag)]
    :faces(:mishap(mishap)) => ["she is held up", " {mishap_word(mishap)}"]
    :faces(:hitch(hitch, helper)) => hitch_signs(hitch, helper)
    :holds(:tool_of(helper)) => ["she has {helper.title()}'s", " {helper.tool()} on loan"]
    :holds(:trifle(trifle)) => ["she has a {trifle.noun} "]
    :owes_nothing => ["she has nothing on loan"]
  }
}

fn all_troubles() -> List<Trouble> {
  helpers = Person.all.map(person => Helper.person(person))
    + Creature.all.map(creature => Helper.creature(creature))
  Trial.all.map(trial => Trouble.trial(trial))
    + Person.all.map(person => Trouble.chore(person))
    + Creature.all.flat_map(creature => Trifle.all.map(trifle => Trouble.wish(creature, trifle)))
    + Snag.all.map(snag => Trouble.snag(snag))
    + Mishap.all.map(mishap => Trouble.mishap(mishap))
    + Hitch.all.flat_map(hitch => helpers.map(helper => Trouble.hitch(hitch, helper)))
}

fn all_facts() -> List<Fact> {
  Place.all.map(place => Fact.is_at(place))
    + Keeper.all.map(keeper => Fact.stolen_by(keeper))
    + [:carries_crown, :wears_crown, :owes_nothing]
    + all_troubles().map(trouble => Fact.faces(trouble))
    + all_remedies().map(remedy => Fact.holds(remedy))
}

const phrasebook: List<(Fact, List<Text>)> = all_facts().map(fact => (fact, fact.signs()))

// Of all the facts that there could be, a sentence has to state just one.
fn read_back(sentence: Str) -> Fact {
  expect sentence[0] is 'A'..='Z' and sentence.ends_with(".")
  words = sentence.lower_ascii().replace(".", " ")
  stated = phrasebook.filter(((_, signs)) => signs.all(sign => words.contains(sign)))
  [(fact, _)] = stated else panic("\"{sentence}\" states {stated.size} facts")
  fact
}

fn tracked(world: World) -> List<Fact> {
  crown: Fact = match world.crown {
    :stolen => :stolen_by(world.keeper)
    :carried => :carries_crown
    :worn => :wears_crown
  }

  var truths: List<Fact> = [:is_at(world.place), crown]
  for at, remedy in all_remedies() {
    if world.troubles[at] is some(trouble) { truths.push(:faces(trouble)) }
    if world.in_hand[at] { truths.push(:holds(remedy)) }
  }

  if not truths.any(fact => fact is :holds(:tool_of(_))) { truths.push(:owes_nothing) }
  truths
}

fn expect_the_whole_truth(world: World) {
  said = facts(world).map(sentence => read_back(sentence))
  truths = tracked(world)
  expect Set.of(said) == Set.of(truths)
  expect said.size == truths.size
}

test "every trouble, tool, trifle and place is told apart from every other" {
  start = World.beginning(:giant)
  for trouble in all_troubles() { expect_the_whole_truth(start.with_trouble(trouble, true)) }
  for remedy in all_remedies() { expect_the_whole_truth(start.with_in_hand(remedy, true)) }
  for place in Place.all { expect_the_whole_truth(World { ..start, place }) }
  for keeper in Keeper.all {
    for crown in Crown.all { expect_the_whole_truth(World { ..start, keeper, crown }) }
  }
}

test "facts say all that's tracked and nothing else, however much has piled up" (
  keeper: Keeper,
  place: Place,
  crown: Crown,
  faced: List<Trouble>,
  held: List<Remedy>,
) {
  var world = World { keeper, place, crown }
  for trouble in faced { world = world.with_trouble(trouble, true) }
  for remedy in held { world = world.with_in_hand(remedy, true) }
  expect_the_whole_truth(world)
}

// Otherwise `facts` and the words above could agree with each other, and not with the story.
test "facts call each trial, snag and mishap what the tale calls it" {
  for trouble in all_troubles() {
    word = match trouble {
      :trial(trial) => trial_word(trial)
      :snag(snag) => snag_word(snag)
      :mishap(mishap) => mishap_word(mishap)
      else => continue
    }

    arises = script_for(trouble, World.beginning(:giant), Dice.new(0)).arises
    expect "{arises.whole} {arises.beats.join(" ")}".contains(word)
  }
}

// The start of the word for a remedy, or for using it.
fn remedy_word(remedy: Remedy) -> Str {
  match remedy {
    :tool_of(:person(:painter)) => "paint"
    else => remedy.noun().words().last() else panic("a remedy has a name")
  }
}

// The proofs take a trouble's remedy from the same table as the code does.
test "the tale cures each trouble with the thing that facts say she has" {
  for trouble in all_troubles() {
    remedied = script_for(trouble, World.beginning(:giant), Dice.new(0)).remedied
    expect remedied.whole.contains(" {remedy_word(trouble.remedy())}")
    expect remedied.beats.join(" ").contains(" {remedy_word(trouble.remedy())}")
  }
}
