// The words for the great obstacles. A tool has to leave a lasting change, since she gives it back
// before she goes on.
import ../events { Milestone }
import ../dice { Dice }
import ../places { Keeper }
import ../troubles { Trial }
import ./scripts { Script }
import ./wording { Wording }

const arrivals = ["and came to", "and went on to", "and so reached", "and pressed on to"]

pub fn chapter(trial: Trial, milestone: Milestone, keeper: Keeper, dice: Dice) -> Text {
  summary = match trial {
    :jammed_wheel =>
      "the miller's daughter got leave to go after {keeper.title} and the stolen crown"
    :thorns => "she cut her way through the Thornwood"
    :broken_bridge => "she got across the Grey River, though the bridge was down"
    :fog => "she found a way over the Whispering Marsh in spite of the fog"
    :snowdrift => "she dug her way over the High Pass"
    :black_hound => "she got past the black hound of Gallows Moor"
    :high_latch => "she got the better of the giant's latch"
    :wakeful_giant => "she sent the giant to sleep, and took the crown off his thumb"
    :giants_cat => "she escaped past the giant's cat with the crown"
    :boulder => "she broke into the dragon's cave"
    :sprawling_dragon => "she coaxed the dragon off his hoard, and took the crown"
    :fire => "she escaped through the dragon's fire with the crown"
    :no_door => "she got into the tower, though it had no door"
    :frog_spell => "she turned the wizard's own spell on him, and took the crown"
    :broom => "she escaped past the wizard's broom with the crown"
    :sleeping_watch => "she roused the city to let her in"
    :doubting_chancellor => "she proved that the crown was the true one, and was crowned with it"
  }

  :walk(_, to) = milestone else return summary
  "{summary}, {dice.pick(arrivals)} {to.title}"
}

pub fn script(trial: Trial, keeper: Keeper) -> Script {
  match trial {
    :jammed_wheel => Script {
      arises: Wording(
        "the old king promised his throne to whoever fetched the crown back from {keeper.title}, "
          + "but the miller's daughter could not be spared while the mill wheel was jammed",
        "the miller's daughter heard a herald cry that {keeper.title} had stolen the crown, "
          + "and that whoever fetched it back should have the throne",
        "she told her father that she thought she might try",
        "the miller said that she could go when the jammed mill wheel turned, and not before",
      ),
      cured: "she got the mill wheel turning",
      remedied: Wording(
        "she hauled a drowned branch out of the wheel with the boathook",
        "she poked about under the wheel with the boathook, to the annoyance of a pike",
        "she hooked a drowned branch, and pulled until her ears sang",
        "the branch came loose, and the wheel groaned and began to turn",
      ),
    }
    :thorns => Script {
      arises: Wording(
        "a hedge of thorns had grown clean across the path",
        "the brambles crowded closer on either hand",
        "the path ran into a hedge of thorns as high as a barn",
        "she tried to push through the thorns, and got nothing but scratches",
      ),
      cured: "she opened a way through the thorns",
      remedied: Wording(
        "she cut a doorway in the thorns with the billhook",
        "she swung the billhook, and the thorns hissed at her",
        "she found the one old root that all the thorns grew from",
        "she chopped the root through, and a doorway fell open in the hedge",
      ),
    }
    :broken_bridge => Script {
      arises: Wording(
        "a flood had knocked every plank off the bridge",
        "she went along the bank, looking for the bridge",
        "she found two bare beams, and all the planks washed up in the rushes",
        "she tried the water with a toe, and the river tried to take the rest of her",
      ),
      cured: "she mended the bridge",
      remedied: Wording(
        "she pegged the planks back on with the mallet",
        "she dragged the planks out of the rushes, and took up the mallet",
        "she sorted the planks on the bank, and shook a crayfish out of the longest",
        "she knelt on each plank to peg down the next, and came back to admire the bridge",
      ),
    }
    :fog => Script {
      arises: Wording(
        "a fog came down, so thick that she could not tell path from pool",
        "a white thread of mist crept out of the reeds",
        "she took one step on trust, went in up to the knee, and squelched out again",
        "the fog thickened until she lost sight of her own boots",
      ),
      cured: "she got rid of the fog",
      remedied: Wording(
        "she blew the fog away with the bellows",
        "she pumped the bellows, and made a hole in the fog the size of a plate",
        "she worked around the edges of the hole, rolling the fog up like a fleece",
        "she gave one great puff, and the fog went bowling off toward the sea",
      ),
    }
    :snowdrift => Script {
      arises: Wording(
        "a snowslide had stopped up the pass from wall to wall",
        "something grumbled, high up on the mountain",
        "half a winter's snow came down across the road",
        "she tried to climb over the snow, sank to the armpits, and floundered out again",
      ),
      cured: "she cleared a road through the snow",
      remedied: Wording(
        "she dug through the drift with the shovel",
        "she drove the shovel in, and found snow no heavier than flour",
        "she dug until the light ahead of her turned blue",
        "the shovel broke through the drift into clear air",
      ),
    }
    :black_hound => Script {
      arises: Wording(
        "a black hound as big as a calf would not let her by",
        "she came on paw prints as wide as pie dishes",
        "a black hound rose up out of the heather",
        "whichever way she stepped, the hound stepped too, and showed more teeth",
      ),
      cured: "she made a friend of the hound",
      remedied: Wording(
        "she brought the hound to heel with the whistle",
        "she blew the whistle, and the hound's ears went up",
        "she blew the call for home, which nobody had blown for that hound in a hundred years",
        "the hound lay down, and thumped his tail on the heather",
      ),
    }
    :high_latch => Script {
      arises: Wording(
        "the giant's latch was thirty feet above her head",
        "she pushed at the door, which took no notice",
        "she spied the latch, thirty feet up, with a crow perched on it",
        "she jumped for the latch, and missed by twenty-three feet",
      ),
      cured: "she got the giant's door unlatched",
      remedied: Wording(
        "she went up the ladder, and heaved the latch open",
        "she walked the ladder upright against the door",
        "she gave the ladder a good shake, and the crow left the latch in a huff",
        "she climbed to the top rung, shouldered the latch up, and slid down to find the door ajar",
      ),
    }
    :wakeful_giant => Script {
      arises: Wording(
        "the giant sat wide awake, wearing the crown for a thumb ring",
        "she peeped around a table leg, and saw the giant at his supper",
        "something flashed on the giant's thumb, and it was the crown",
        "the giant complained to the rafters that he had not slept a wink in a year",
      ),
      cured: "she sent the giant to sleep",
      remedied: Wording(
        "she played the harp until the giant slept",
        "she picked out the dullest tune that she knew on the harp",
        "she played the tune again, slower, and the giant yawned",
        "the giant's head sank into his pudding, and he began to snore",
      ),
    }
    :giants_cat => Script {
      arises: Wording(
        "the giant's cat had lain down across the only way out",
        "she turned to go, and found that the way out had grown fur",
        "the giant's cat opened one eye, as round as a millstone",
        "the cat put out a paw, and showed her what was in it",
      ),
      cured: "she lured the cat away from the door",
      remedied: Wording(
        "she ladled out a trail of cream, and the cat followed it to the pantry",
        "she dipped the ladle in the giant's cream jug",
        "she dribbled a trail of cream from the door to the pantry",
        "the cat followed the cream, lap by lap, until even its tail was out of sight",
      ),
    }
    :boulder => Script {
      arises: Wording(
        "the dragon had stopped the cave with a boulder",
        "she found the cave stopped up with a boulder, warm as a loaf",
        "she went over the boulder for a crack, and found only smoke leaking out",
        "she set her back to the boulder and shoved, and only her boots moved",
      ),
      cured: "she shifted the boulder",
      remedied: Wording(
        "she tipped the boulder down the hill with the crowbar",
        "she worked the tip of the crowbar under the boulder",
        "she hung from the end of the crowbar until it dipped and set her back on her feet",
        "the boulder leaned, thought about it, and went bounding down the hill",
      ),
    }
    :sprawling_dragon => Script {
      arises: Wording(
        "the dragon lay dozing right on top of the crown",
        "she saw a hill of gold, and a dragon dozing on the hill",
        "she made out one point of the crown, sticking out from under the dragon's belly",
        "the dragon did not budge, except to twitch at an itch that he could not reach",
      ),
      cured: "she got the dragon to roll over",
      remedied: Wording(
        "she scratched the dragon's itch with the lance, until he rolled over for joy",
        "she reached up with the lance, and scratched between the dragon's wings",
        "the dragon mumbled, a little to the left, and she scratched a little to the left",
        "the dragon sighed, and rolled clean off the gold with his feet in the air",
      ),
    }
    :fire => Script {
      arises: Wording(
        "the dragon sneezed in his sleep, and set the way out on fire",
        "the dragon's nose began to wrinkle in his sleep",
        "the dragon sneezed, and the tunnel filled with flames",
        "she tried to dash through the flames, and came back with shorter eyebrows",
      ),
      cured: "she put out the fire",
      remedied: Wording(
        "she doused the flames with the bucket",
        "she filled the bucket at a black pool behind the hoard",
        "she ran between the pool and the fire forty times",
        "the last flame ducked, dodged, and went out with a hiss",
      ),
    }
    :no_door => Script {
      arises: Wording(
        "the tower had no door at all",
        "she walked around the tower, looking for the door",
        "she walked around the other way, in case the door was shy",
        "she had to admit that the tower was smooth stone on every side",
      ),
      cured: "she gave the tower a door",
      remedied: Wording(
        "she painted a door on the tower, and it opened",
        "she painted a green door on the stones with the paintbrush",
        "she added two hinges and a knob",
        "so much magic had soaked into the wall that the door swung open",
      ),
    }
    :frog_spell => Script {
      arises: Wording(
        "the wizard sat under the crown's shelf, turning all comers into frogs",
        "she saw the crown on the top shelf, and the wizard reading underneath",
        "a bluebottle flew too near, and the wizard turned it into a frog without looking up",
        "she noticed how many frogs there were, and that some were wearing helmets",
      ),
      cured: "she made a frog of the wizard",
      remedied: Wording(
        "she caught the wizard's spell in the shaving mirror, and it made a frog of him",
        "she hid the shaving mirror behind her back, and said good afternoon",
        "the wizard pointed his finger, and she whipped out the mirror",
        "the spell bounced, and there in the wizard's chair sat a very cross frog",
      ),
    }
    :broom => Script {
      arises: Wording(
        "the wizard's broom sprang up to guard the stair",
        "something rustled in the corner",
        "the wizard's broom marched out, and planted itself at the head of the stair",
        "she tried to edge past the broom, and was swept back across the room",
      ),
      cured: "she put a stop to the broom",
      remedied: Wording(
        "she used the clothesline to trip the broom, which she shut in the cupboard",
        "she stretched the clothesline across the floor, and called the broom a mop",
        "the broom charged, and went bristles over handle",
        "she bundled the broom into the cupboard, and turned the key",
      ),
    }
    :sleeping_watch => Script {
      arises: Wording(
        "the gate was shut, and the whole watch was asleep behind it",
        "she found the gate shut and barred",
        "she knocked until her knuckles were sore",
        "the only answer was twelve watchmen, snoring in parts",
      ),
      cured: "she woke the watch, and had the gate opened",
      remedied: Wording(
        "she rang the handbell until the watch woke up and opened the gate",
        "she rang the handbell for fire and for flood, and the watch snored on",
        "she thought again, and rang the handbell for dinner",
        "twelve watchmen sprang up, and flung the gate wide",
      ),
    }
    :doubting_chancellor => Script {
      arises: Wording(
        "the chancellor, who had hoped to be king himself, swore that the crown was brass",
        "she held up the crown for the old king to see",
        "the chancellor, who had hoped to be king himself, turned the color of cheese",
        "the chancellor swore that the crown was brass, and the court began to mutter",
      ),
      cured: "she showed the whole court that the crown was gold",
      remedied: Wording(
        "she tried the crown on the touchstone, and it left a streak of pure gold",
        "she drew the rim of the crown across the touchstone",
        "she carried the yellow streak around the court, under every nose",
        "even the chancellor had to say that the crown was gold",
      ),
    }
  }
}
