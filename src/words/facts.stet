// Says what is true at one point in the tale.
import ../helpers { Helper }
import ../hitches { Hitch }
import ../mishaps { Mishap }
import ../snags { Snag }
import ../troubles { Remedy, Trial, Trouble, all_remedies }
import ../world { World }
import ./telling { punctuate }
import ./wording { with_article }

pub fn facts(world: World) -> List<Text> {
  whereabouts = "she is {world.place.preposition} {world.place.title}"
  crown: Text = match world.crown {
    :stolen => "{world.keeper.title} has the crown"
    :carried => "she is carrying the crown"
    :worn => "she is wearing the crown"
  }

  troubles = all_remedies().filter_map(remedy => world.trouble_needing(remedy)).map(outstanding)
  held = all_remedies().filter(remedy => world.holds(remedy))
  var clauses = [whereabouts, crown] + troubles + held.map(holding)
  if not held.any(remedy => remedy is :tool_of(_)) { clauses.push("she has nothing on loan") }
  clauses.map(clause => punctuate(clause))
}

pub fn tool_name(owner: Helper) -> Text { "{owner.title()}'s {owner.tool()}" }

fn holding(remedy: Remedy) -> Text {
  match remedy {
    :tool_of(helper) => "she has {tool_name(helper)} on loan"
    :trifle(trifle) => "she has {with_article(trifle.noun)}"
  }
}

fn outstanding(trouble: Trouble) -> Text {
  match trouble {
    :trial(trial) => "she has yet to deal with {trial_name(trial)}"
    :chore(person) => "{person.title} is waiting for a favor"
    :wish(creature, trifle) => "{creature.title} wants {with_article(trifle.noun)}"
    :snag(snag) => "she is troubled by {snag_name(snag)}"
    :mishap(mishap) => "she is held up by {mishap_name(mishap)}"
    :hitch(hitch, helper) => hitch_fact(hitch, helper)
  }
}

table trial_name(trial: Trial) -> Str {
  :jammed_wheel        => "the jammed mill wheel"
  :thorns              => "the hedge of thorns"
  :broken_bridge       => "the broken bridge"
  :fog                 => "the fog"
  :snowdrift           => "the snow"
  :black_hound         => "the black hound"
  :high_latch          => "the giant's latch"
  :wakeful_giant       => "the wakeful giant"
  :giants_cat          => "the giant's cat"
  :boulder             => "the boulder"
  :sprawling_dragon    => "the dragon"
  :fire                => "the fire"
  :no_door             => "the lack of a door"
  :frog_spell          => "the wizard"
  :broom               => "the wizard's broom"
  :sleeping_watch      => "the sleeping watch"
  :doubting_chancellor => "the chancellor"
}

table snag_name(snag: Snag) -> Str {
  :stone_in_boot   => "a stone in her boot"
  :broken_lace     => "a broken bootlace"
  :torn_hem        => "a trailing hem"
  :loose_heel      => "a loose heel"
  :blister         => "a blister"
  :hiccups         => "hiccups"
  :runny_nose      => "a runny nose"
  :blush           => "a blush"
  :lost_voice      => "a dry throat"
  :lost_nerve      => "a faint heart"
  :splinter        => "a splinter"
  :numb_fingers    => "numb fingers"
  :flapping_cuff   => "a cuff with no button"
  :trailing_shawl  => "a loose shawl"
  :skinned_knuckle => "a skinned knuckle"
  :hair_in_eyes    => "hair in her eyes"
  :speck_in_eye    => "a speck"
  :drowsiness      => "sleepiness"
  :shadow          => "a shadow"
  :cobweb          => "a cobweb"
}

table mishap_name(mishap: Mishap) -> Str {
  :split_sack       => "a split flour sack"
  :swinging_hoist   => "a swinging hoist"
  :mixed_grain      => "barley in the wheat"
  :sprung_hoop      => "a bran tub with its hoop off"
  :shifting_trees   => "trees that change places"
  :wasps            => "angry wasps"
  :fairy_ring       => "a broken fairy ring"
  :fallen_owlet     => "a fallen owlet"
  :swan             => "a quarrelsome swan"
  :crumbling_bank   => "a crumbling riverbank"
  :stranded_salmon  => "a stranded salmon"
  :giddiness        => "a giddy head"
  :wisp             => "a will-o'-the-wisp"
  :leech            => "a leech"
  :marsh_gas        => "a stink of marsh gas"
  :gossiping_reeds  => "the gossip of the reeds"
  :black_ice        => "black ice"
  :echo             => "an echo"
  :thin_air         => "the thin mountain air"
  :loose_icicles    => "falling icicles"
  :pixie            => "a pixie's muddling"
  :ghost            => "a highwayman's ghost"
  :snare            => "a poacher's snare"
  :midges           => "a cloud of midges"
  :spilt_milk       => "a flood of milk"
  :wormhole_gale    => "a gale from a wormhole"
  :bell_wire        => "a trembling doorbell"
  :giants_sock      => "a giant's sock"
  :mousetrap        => "a giant's mousetrap"
  :pepper           => "a sneeze that she must keep quiet"
  :runaway_pea      => "a runaway pea"
  :gravy_tracks     => "a trail of gravy"
  :steam_jet        => "a jet of steam"
  :old_bones        => "a litter of old bones"
  :smoking_soles    => "smoking soles"
  :vulture          => "a hopeful vulture"
  :live_coal        => "a coal beside the gunpowder"
  :sliding_coins    => "sliding coins"
  :greed            => "a dragonish greed"
  :music_box        => "a music box"
  :creeper          => "a rude creeper"
  :gargoyle         => "a spitting gargoyle"
  :mandrake         => "a howling mandrake"
  :cows_tail        => "a cow's tail"
  :inkblot          => "a telltale inkblot"
  :biting_book      => "a biting book"
  :brass_moon       => "a stray brass moon"
  :skull            => "a skull that wants a password"
  :turnips          => "a spilt load of turnips"
  :peddler          => "a peddler"
  :likeness         => "her likeness to a pie thief"
  :geese            => "a flock of geese"
  :rucked_carpet    => "a rucked carpet"
  :swooning_duchess => "a swooning duchess"
  :jester           => "a mocking jester"
  :rosette          => "the want of a rosette"
}

fn hitch_fact(hitch: Hitch, helper: Helper) -> Text {
  owner = helper.title()
  tool = "the {helper.tool()}"
  match hitch {
    :tangled => "{tool} is tangled in twine"
    :dusty => "{tool} is covered in dust"
    :mislaid => "{owner} has mislaid {tool}"
    :caterpillar => "there is a caterpillar on {tool}"
    :second_thoughts => "{owner} is having second thoughts"
    :smeared => "there is a smear on {tool}"
    :burrs => "there are burrs on {tool}"
    :napping => "{owner} is asleep"
    :stuck_fast => "{tool} is stuck to her hand"
    :moping => "{owner} is moping"
  }
}
