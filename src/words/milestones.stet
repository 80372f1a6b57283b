// The words for the lasting changes: each stage of the road, and the taking and wearing of the
// crown.
import ../events { Milestone }
import ../places { Keeper, Place }
import ./wording { Wording }

pub fn wording(milestone: Milestone, keeper: Keeper) -> Wording {
  match milestone {
    :walk(from, to) => {
      (whole, first, second) = leaving(from)
      Wording("{whole}, and came to {to.title}", first, second, arriving(to))
    }
    :take_crown => taking_the_crown(keeper)
    :be_crowned => Wording(
      "the old king kept his word, and set the crown on her head",
      "she knelt to the old king, and got up leaving two floury marks on the carpet",
      "the old king said that a promise was a promise",
      "the crown came down on her head, and the miller's daughter was queen",
    )
  }
}

// The whole, and its first two beats. Each beat has to leave her where `places.waypoints` says.
fn leaving(place: Place) -> (Str, Str, Str) {
  match place {
    :mill => (
      "she said goodbye to her father",
      "she tied a loaf and an onion in a cloth",
      "she kissed her father on his floury cheek",
    )
    :wood => (
      "she walked on through the Thornwood",
      "she followed the path in under the oaks",
      "she kept on until she saw daylight between the trunks",
    )
    :river => (
      "she crossed the Grey River by the mended bridge",
      "she stepped out onto the bridge",
      "she crossed to the far bank, and every peg held",
    )
    :marsh => (
      "she picked her way over the marsh",
      "she hopped from tussock to tussock",
      "she paid no heed to the reeds, which whispered that she should turn back",
    )
    :pass => (
      "she went up and over the High Pass",
      "she climbed until the eagles were below her",
      "she added a stone to the cairn at the top",
    )
    :moor => (
      "she put Gallows Moor behind her",
      "she struck out across the heather",
      "she passed the old gallows, where a lark was nesting",
    )
    :giants_door => (
      "she slipped indoors",
      "she scrambled up the giant's doorsill",
      "she waded through the giant's doormat",
    )
    :giants_hall => (
      "she ran with the crown under her arm",
      "she tucked the crown under her arm",
      "she ran between the table legs, making for the open air",
    )
    :cave_mouth => (
      "she followed the tunnel down",
      "she ducked in under the rock",
      "she felt her way along a wall that grew warmer at every step, until it glowed",
    )
    :dragons_den => (
      "she crawled out with the crown around her neck",
      "she hung the crown around her neck, to have her hands free",
      "she crawled toward a speck of daylight, and stood up at the mouth of the cave",
    )
    :tower_foot => (
      "she climbed the winding stair",
      "she put her foot on the lowest stair",
      "she went round and round and up, until she lost count",
    )
    // The crown stays there until the throne room, so nobody may see it on the way, and no gesture
    // or setback may use the apron.
    :wizards_study => (
      "she fled with the crown in her apron",
      "she bundled the crown into her apron",
      "she swung a leg over the banister, shot out of the tower door, and landed on her feet",
    )
    :city_gate => (
      "she made her way up through the city",
      "she stepped in under the arch, and into the high street",
      "word got around of what she was carrying, and people fell in behind her",
    )
    :throne_room => panic("the tale ends in the throne room")
    :bridge | :far_bank | :doorway | :tunnel | :stair | :high_street =>
      panic("no journey starts from a waypoint")
  }
}

fn arriving(place: Place) -> Str {
  match place {
    :mill => panic("no road leads back to the mill")
    :wood => "her road brought her to the edge of the Thornwood"
    :river => "her road ran down at last to the Grey River"
    :marsh => "her road grew softer and softer, until it was the Whispering Marsh"
    :pass => "her road tilted up, and brought her to the High Pass"
    :moor => "her road gave out on the edge of Gallows Moor"
    :giants_door => "she came to a cliff with hinges, which was the giant's door"
    :giants_hall => "she stood in the giant's hall, no taller than his boot"
    :cave_mouth => "she followed a trail of scorched grass to the dragon's cave"
    :dragons_den => "she came out into the red glow of the dragon's den"
    :tower_foot => "she came to the wizard's tower, which leaned over to look at her"
    :wizards_study => "she stepped into the wizard's study, which smelled of burnt toast"
    :city_gate => "she came over the last hill, and down to the city gate"
    :throne_room => "she walked into the throne room in her muddy boots"
    :bridge | :far_bank | :doorway | :tunnel | :stair | :high_street =>
      panic("no journey ends at a waypoint")
  }
}

fn taking_the_crown(keeper: Keeper) -> Wording {
  match keeper {
    :giant => Wording(
      "she eased the crown off the sleeping giant's thumb",
      "she tiptoed to where the giant's hand hung down",
      "she turned the crown on his thumb, a little with each snore",
      "the crown came off into her arms",
    )
    :dragon => Wording(
      "she picked the crown out of the hollow where the dragon had lain",
      "she picked her way to the warm hollow where the dragon had lain",
      "she passed over rubies as big as turnips",
      "she picked up the crown, and left the rest of the gold where it lay",
    )
    :wizard => Wording(
      "she lifted the crown down from the wizard's shelf",
      "she built a stack of spell books under the shelf, and the bottom one grumbled",
      "she climbed the stack, and came down again with a jar of pickled thunder by mistake",
      "she went up once more, took the crown, and climbed down with it",
    )
  }
}
