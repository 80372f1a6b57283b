// The words for the great obstacles. A tool has to leave a lasting change, since she gives it back
// before she goes on.
import ../events { Milestone }
import ../dice { Dice }
import ../places { Keeper }
import ../troubles { Trial }
import ./scripts { Script }
import ./wording { Wording }

const arrivals = ["and came to", "and went on to", "and so reached", "and pressed on to"]

pub fn chapter(trial: Trial, milestone: Milestone, keeper: Keeper, dice: Dice) -> Text {
  summary = match trial {
    :jammed_wheel => "the miller's daughter won her father's leave to go after {keeper.title}, who had stolen the crown"
    :thorns => "she cut her way through the Thornwood"
    :broken_bridge => "she got across the Grey River, though the bridge was down"
    :fog => "she found a way over the Whispering Marsh in spite of the fog"
    :snowdrift => "she dug her way over the High Pass"
    :black_hound => "she got past the black hound of Gallows Moor"
    :sleeping_watch => "she roused the city to let her in"
    :doubting_chancellor => "she proved that the crown was the true one, and was crowned with it"
  }

  :walk(_, to) = milestone else return summary
  "{summary}, {dice.pick(arrivals)} {to.title}"
}

pub fn script(trial: Trial, keeper: Keeper) -> Script {
  match trial {
    :jammed_wheel => Script {
      arises: Wording(
        "the old king promised his throne to whoever fetched the crown back from {keeper.title}, but the miller would not spare his daughter while the mill wheel was jammed",
        "the miller's daughter heard a herald cry that {keeper.title} had stolen the crown, and that whoever fetched it back should have the throne",
        "she told her father that she thought she might try",
        "the miller said that she could go when the jammed mill wheel turned, and not before",
      ),
      solved: "she got the mill wheel turning",
      remedied: Wording(
        "she hauled a drowned branch out of the wheel with the boathook",
        "she lay on the bank, and felt about under the wheel with the boathook",
        "she hooked a drowned branch, and pulled until her ears sang",
        "the branch came loose, and the wheel groaned and began to turn",
      ),
    }
    :thorns => Script {
      arises: Wording(
        "a hedge of thorns had grown clean across the path",
        "the brambles crowded closer on either hand",
        "the path ran into a hedge of thorns as high as a barn",
        "she tried to push through the thorns, and got nothing but scratches",
      ),
      solved: "she opened a way through the thorns",
      remedied: Wording(
        "she cut a doorway in the thorns with the billhook",
        "she swung the billhook, and the thorns hissed at her",
        "she found the one old root that all the thorns grew from",
        "she chopped the root through, and a doorway fell open in the hedge",
      ),
    }
    :broken_bridge => Script {
      arises: Wording(
        "a flood had knocked every plank off the bridge",
        "she went along the bank, looking for the bridge",
        "she found two bare beams, and all the planks washed up in the rushes",
        "she tried the water with a toe, and the river tried to take the rest of her",
      ),
      solved: "she mended the bridge",
      remedied: Wording(
        "she pegged the planks back on with the mallet",
        "she dragged the planks out of the rushes, and took up the mallet",
        "she knelt on each plank to peg down the next",
        "she knocked the last peg home, and came back to admire the bridge from the bank",
      ),
    }
    :fog => Script {
      arises: Wording(
        "a fog came down, so thick that she could not tell path from pool",
        "a white thread of mist crept out of the reeds",
        "the fog thickened until she lost sight of her own boots",
        "she took one step on trust, and went in up to the knee",
      ),
      solved: "she got rid of the fog",
      remedied: Wording(
        "she blew the fog away with the bellows",
        "she pumped the bellows, and made a hole in the fog the size of a plate",
        "she worked around the edges of the hole, rolling the fog up like a fleece",
        "she gave one great puff, and the fog went bowling off toward the sea",
      ),
    }
    :snowdrift => Script {
      arises: Wording(
        "a snowslide had stopped up the pass from wall to wall",
        "something grumbled, high up on the mountain",
        "half a winter's snow came down across the road",
        "she tried to climb over the snow, and sank to the armpits",
      ),
      solved: "she cleared a road through the snow",
      remedied: Wording(
        "she dug through the drift with the shovel",
        "she drove the shovel in, and found snow no heavier than flour",
        "she dug until the light ahead of her turned blue",
        "the shovel broke through the drift into clear air",
      ),
    }
    :black_hound => Script {
      arises: Wording(
        "a black hound as big as a calf would not let her by",
        "she came on paw prints as wide as pie dishes",
        "a black hound rose up out of the heather",
        "whichever way she stepped, the hound stepped too, and showed more teeth",
      ),
      solved: "she made a friend of the hound",
      remedied: Wording(
        "she brought the hound to heel with the whistle",
        "she blew the whistle, and the hound's ears went up",
        "she blew the call for home, which nobody had blown for that hound in a hundred years",
        "the hound lay down, and thumped his tail on the heather",
      ),
    }
    :sleeping_watch => Script {
      arises: Wording(
        "the gate was shut, and the whole watch was asleep behind it",
        "she found the gate shut and barred",
        "she knocked until her knuckles were sore",
        "the only answer was twelve watchmen, snoring in parts",
      ),
      solved: "she woke the watch, and had the gate opened",
      remedied: Wording(
        "she rang the handbell until the watch woke up and opened the gate",
        "she rang the handbell for fire and for flood, and the watch snored on",
        "she thought again, and rang the handbell for dinner",
        "twelve watchmen sprang up, and flung the gate wide",
      ),
    }
    :doubting_chancellor => Script {
      arises: Wording(
        "the chancellor, who had hoped to be king himself, swore that the crown was brass",
        "she held up the crown for the old king to see",
        "the chancellor, who had hoped to be king himself, turned the color of cheese",
        "the chancellor swore that the crown was brass, and the court began to mutter",
      ),
      solved: "she showed the whole court that the crown was gold",
      remedied: Wording(
        "she tried the crown on the touchstone, and it left a streak of pure gold",
        "she drew the rim of the crown across the touchstone",
        "she carried the yellow streak around the court, under every nose",
        "even the chancellor had to say that the crown was gold",
      ),
    }
  }
}
