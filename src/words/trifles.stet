// The words for wanting a trifle, finding one, and parting with it.
import ../dice { Dice }
import ../helpers { Creature }
import ../places { Place }
import ../troubles { Trifle, Trouble }
import ../world { World }
import ./scripts { Script }
import ./wording { Wording, if_able, with_article }

pub fn wish(creature: Creature, trifle: Trifle, world: World, dice: Dice) -> Script {
  owner = creature.title
  tool = with_article(creature.tool)
  wanted = "{with_article(trifle.noun)} {purpose(creature)}"
  thing = "the {trifle.noun}"
  Script {
    arises: Wording(
      dice.pick([
        "{owner} had {tool} to lend, but wanted {wanted}",
        if_able(
          world,
          :speak,
          "she asked {owner} for {tool}, and {owner} asked her for {wanted}",
          "she acted out her need of {tool}, and {owner} asked her for {wanted}",
        ),
        "{owner} would lend her {tool}, at the price of {wanted}",
        "she needed {tool}, and {owner}, who had one, needed {wanted}",
      ]),
      dice.pick([
        if_able(
          world,
          :see,
          "she noticed {owner} going by on some business",
          "she heard {owner} bustling by on some business",
        ),
        if_able(
          world,
          :see,
          "she caught {owner} watching her",
          "{owner} bumped into her ankle, and apologized",
        ),
        "she very nearly put her hand down on {owner}",
        if_able(
          world,
          :speak,
          "she called softly, and {owner} came to see who it was",
          "she tapped three times with her foot, and {owner} came to see who it was",
        ),
        "she heard a very small cough, and there was {owner}",
      ]),
      if_able(
        world,
        :speak,
        "she asked {owner} if she might borrow {tool}",
        "she drew {tool} in the air, until {owner} guessed that she wanted to borrow one",
      ),
      "{owner} said that she might, in return for {wanted}",
    ),
    cured: dice.pick([
      "she found {owner} {with_article(trifle.noun)}",
      "she hunted up {with_article(trifle.noun)} for {owner}",
    ]),
    remedied: dice.pick([
      Wording(
        "she showed {thing} to {owner}, who said that it was the very thing",
        "she held out {thing} on the flat of her hand",
        "{owner} went all the way around {thing}, twice",
        "{owner} said that {thing} was the very thing",
      ),
      Wording(
        "{owner} inspected {thing}, and allowed that it would do",
        "she showed {thing} to {owner}",
        "{owner} had been hoping for a bigger one, and said so",
        if_able(
          world,
          :speak,
          "she pointed out that a bigger one would be heavier, and {owner} gave in",
          "she pretended to stagger under a bigger one, and {owner} gave in",
        ),
      ),
    ]),
  }
}

table purpose(creature: Creature) -> Str {
  :field_mouse => "for the youngest of eleven children"
  :spider      => "to hang in the middle of a web"
  :hedgehog    => "to wear on Sundays"
  :wren        => "to brighten up the nest"
  :toad        => "to sit and look at"
  :glow_worm   => "to shine on"
  :beetle      => "to push about"
  :bee         => "as a present for an aunt"
  :moth        => "to keep for no reason at all"
  :mole        => "with a pleasant feel to it"
  :cricket     => "to give as a prize for singing"
  :dormouse    => "to take to bed"
  :squirrel    => "to bury and forget"
  :snail       => "to put on the mantelpiece"
  :woodpecker  => "to stop up a drafty hole"
  :ant         => "to carry home and be admired for"
  :weevil      => "to make a change from flour"
  :woodlouse   => "to curl up around"
  :water_vole  => "to mark how high the floods come"
  :newt        => "to cheer up the bottom of a pool"
  :marmot      => "to dream about all winter"
  :leveret     => "to run rings around"
  :shrew       => "to have something small about the place"
  :silverfish  => "to go with the family silver"
  :lizard      => "to start a hoard with"
  :salamander  => "to toast on long evenings"
  :ladybird    => "to fly away home with"
  :bookworm    => "to mark a place in a long book"
  :sparrow     => "to show off to a country cousin"
  :lapdog      => "to wear on state occasions"
}

const rubbish = ["an earwig", "some fluff", "a bent straw", "half an eggshell", "a smell"]

// Another search may find something in any of the spots, so the words never call one empty.
pub fn find(trifle: Trifle, world: World, dice: Dice) -> Wording {
  thing = with_article(trifle.noun)
  var spots = hiding_places(world.place)
  spots.swap(dice.turn(spots.size), 0)
  searched = if_able(world, :see, "looked", "groped")
  Wording(
    if_able(
      world,
      :see,
      "she found {thing} {spots[0]}",
      "she groped about, and found {thing} {spots[0]}",
    ),
    "she {searched} {spots[1]}, but too hastily to do any good",
    "she {searched} {spots[2]}, and got no further than {dice.pick(rubbish)}",
    "she {searched} {spots[0]}, and there was {thing}, which she picked up",
  )
}

table hiding_places(place: Place) -> [Str; 4] {
  :mill          => ["behind a flour sack", "under the hen", "in the meal scoop", "between two cobbles"]
  :wood          => ["among the dead leaves", "in a hollow stump", "under a toadstool", "in an old nest"]
  :river         => ["among the pebbles", "in a mussel shell", "under a willow root", "in the driftwood"]
  :marsh         => ["among the reeds", "in a heron's footprint", "under a lily pad", "in the moss"]
  :pass          => ["under a flat stone", "in a crack in the ice", "in a goat's track", "behind an icicle"]
  :moor          => ["in the heather", "down a rabbit hole", "in a tuft of wool", "under a gorse bush"]
  :giants_door   => ["under the boot scraper", "in a fallen wisp of thatch", "behind a milk bottle", "in a huge footprint"]
  :giants_hall   => ["between the flagstones", "behind a crumb", "in a dropped thimble", "under the edge of the rug"]
  :cave_mouth    => ["in the scorched grass", "under a shed scale", "in a dented helmet", "among the loose stones"]
  :dragons_den   => ["in the warm ashes", "in a cracked goblet", "under an old shield", "in a gauntlet"]
  :tower_foot    => ["in the ivy", "under a flowerpot", "behind the rain barrel", "among the nettles"]
  :wizards_study => ["under an atlas", "in a cold teapot", "inside the stuffed crocodile", "behind the inkwell"]
  :city_gate     => ["in a cart rut", "under a cabbage leaf", "behind the horse trough", "in a chink in the wall"]
  :throne_room   => ["under the carpet", "behind a tapestry", "down the side of a cushion", "in a potted palm"]
  :bridge        => ["in a knothole", "behind a peg", "on the end of a beam", "in a tangle of waterweed"]
  :far_bank      => ["in the cow parsley", "behind a milestone", "under a stile", "in a hoofprint"]
  :doorway       => ["behind the doorpost", "under the bottom hinge", "behind the doorstop", "in the fringe of the mat"]
  :tunnel        => ["on a warm ledge", "behind a stalagmite", "in a claw mark", "in a drift of soot"]
  :stair         => ["in an arrow slit", "under a loose tread", "behind a candle end", "in a mousehole"]
  :high_street   => ["on a doorstep", "under a pieman's barrow", "behind the pump", "in a window box"]
}

pub fn part_with(trifle: Trifle, served: Trouble, dice: Dice) -> Wording {
  thing = "the {trifle.noun}"
  if served is :wish(creature, _) { return give(thing, creature.title, dice) }
  if trifle is :rag | :mint {
    return Wording(
      "she threw away what was left of {thing}",
      "there was not much left of {thing}",
      "she decided that {thing} had done its duty",
      "she tossed {thing} over her left shoulder",
    )
  }

  Wording(
    "she made sure that {thing} would stay put, and left it there",
    "she gave {thing} a little tug",
    "{thing} stayed where it was",
    "she took her hand away, and left {thing} to its work",
  )
}

fn give(thing: Str, owner: Str, dice: Dice) -> Wording {
  dice.pick([
    Wording(
      "she gave {owner} {thing} to keep",
      "she polished {thing} on her sleeve",
      "she set {thing} down in front of {owner}",
      "{owner} took charge of {thing}, with a sigh of content",
    ),
    Wording(
      "{owner} took {thing}, and hid it somewhere safe",
      "{owner} said that the hiding place was a family secret",
      "she shut her eyes, heard a good deal of scuffling, and opened them again",
      "{thing} was gone, and {owner} was whistling innocently",
    ),
  ])
}
