// The words for the mishaps. One can strike before, during or after the trial in its place, so its
// words leave alone whatever the plot changes. It can strike again, so it uses nothing up.
// She has to fetch its remedy, so it never holds her in one spot or takes what she wears.
import ../dice { Dice }
import ../mishaps { Mishap }
import ./scripts { Script }
import ./setbacks { Setback }

pub fn script(mishap: Mishap, dice: Dice) -> Script { words(mishap).script(mishap.remedy, dice) }

fn words(mishap: Mishap) -> Setback {
  match mishap {
    :split_sack => Setback {
      arises: "a flour sack split down its seam",
      cause: "she bumped against a flour sack",
      effect: "the sack's seam gave way, and good white flour began to pour out",
      cured: "she saved the sack of flour",
      remedied: "she sewed up the sack with the bodkin",
    }
    :swinging_hoist => Setback {
      arises: "the hook of the sack hoist swung loose",
      cause: "a draft caught the rope that hung from the mill loft",
      effect: "the hoist's iron hook swung to and fro, just at the height of her ears",
      cured: "she made the hoist safe",
      remedied: "she tied back the hoist's hook with the string",
    }
    :mixed_grain => Setback {
      arises: "she knocked a measure of barley into the wheat bin",
      cause: "her elbow caught a measure of barley",
      effect: "the barley went pattering in among her father's best wheat",
      cured: "she sorted the barley from the wheat",
      remedied: "she picked the barley out of the wheat with the tweezers",
    }
    :sprung_hoop => Setback {
      arises: "a hoop sprang off the bran tub",
      cause: "the bran tub gave a warning creak",
      effect: "a hoop slid off the tub, and the staves began to open like a daisy",
      cured: "she put the bran tub back together",
      remedied: "she drove the hoop back onto the tub with the hammer",
    }

    :shifting_trees => Setback {
      arises: "the trees changed places behind her back",
      cause: "roots creaked and shuffled behind her",
      effect: "not one of the trees was where she had left it",
      cured: "she made the trees keep their places",
      remedied: "she numbered the trees with the chalk, and shamed them back into line",
    }
    :wasps => Setback {
      arises: "she stirred up a nest of wasps",
      cause: "she stumbled against a rotten log",
      effect: "wasps came boiling out of the log, wanting to know who had knocked",
      cured: "she made her peace with the wasps",
      remedied: "she bought off the wasps with a dribble from the honey pot",
    }
    :fairy_ring => Setback {
      arises: "she broke a fairy ring",
      cause: "she kicked over a small red mushroom",
      effect: "the mushroom had been part of a fairy ring, and bad luck leaked through the gap",
      cured: "she closed the fairy ring",
      remedied: "she stood the fallen mushroom back in its ring, splinted with the pin",
    }
    :fallen_owlet => Setback {
      arises: "an owlet tumbled out of an oak, and landed in front of her",
      cause: "there was a scrabbling in the branches overhead",
      effect: "an owlet landed in front of her, and screamed for its mother",
      cured: "she sent the owlet home",
      remedied: "she hauled the owlet back up to its branch in a sling of silk",
    }

    :swan => Setback {
      arises: "a swan came up the bank to pick a quarrel",
      cause: "something hissed in the rushes",
      effect: "a swan stalked out of the river, with its wings up and its mind made up",
      cured: "she sent the swan about its business",
      remedied: "she steered the swan back into the river with the paddle",
    }
    :crumbling_bank => Setback {
      arises: "the riverbank began to crumble beside her",
      cause: "the current gnawed at the bank",
      effect: "a slice of the bank slid into the river, and a crack crept toward her",
      cured: "she shored up the riverbank",
      remedied: "she drove a row of stakes along the bank with the hammer",
    }
    :stranded_salmon => Setback {
      arises: "a salmon leapt too far, and stranded itself beside her",
      cause: "a salmon as long as herself leapt out of the river",
      effect: "the salmon came down on dry land, and lay there flapping and ashamed",
      cured: "she got the salmon back into the river",
      remedied: "she greased a slipway from the oil can, and launched the salmon",
    }
    :giddiness => Setback {
      arises: "the rush of the river made her giddy",
      cause: "an eddy went round and round beside the bank",
      effect: "her head went round with the eddy, and would not stop",
      cured: "she got over her giddiness",
      remedied: "she steadied her head with a pull at the flask",
    }

    :wisp => Setback {
      arises: "a will-o'-the-wisp began luring her toward the deep pools",
      cause: "a blue flame bobbed up out of the bog",
      effect: "the will-o'-the-wisp beckoned, and her feet itched to follow",
      cured: "she put out the will-o'-the-wisp",
      remedied: "she clapped the snuffer over the will-o'-the-wisp",
    }
    :leech => Setback {
      arises: "a leech took hold of her shin",
      cause: "something cold came looping out of the bog",
      effect: "a leech settled on her shin, and began its dinner",
      cured: "she parted company with the leech",
      remedied: "she pried the leech off with the spoon",
    }
    :marsh_gas => Setback {
      arises: "the bog let out a great stink of marsh gas",
      cause: "a bubble as big as a cheese swelled up in the mud",
      effect: "the bubble burst, and the stink of a thousand bad eggs settled around her",
      cured: "she made the marsh air fit to breathe",
      remedied: "she crushed the mint until it drove out the stink",
    }
    :gossiping_reeds => Setback {
      arises: "the reeds got hold of her name, and began to gossip",
      cause: "one reed whispered her name to the next",
      effect: "the gossip ran all over the marsh, getting worse as it went",
      cured: "she put a stop to the reeds' gossip",
      remedied: "she gagged the loudest of the reeds with the string",
    }

    :black_ice => Setback {
      arises: "black ice spread over the rocks where she meant to step",
      cause: "a trickle of meltwater crept over the rocks in front of her",
      effect: "the trickle froze into black ice, as slick as a buttered plate",
      cured: "she got the better of the black ice",
      remedied: "she chipped away the black ice with the pick",
    }
    :echo => Setback {
      arises: "an echo got hold of her footsteps, and would not stop",
      cause: "her boot rang on a rock",
      effect: "the echo went from cliff to cliff, and came back louder each time",
      cured: "she hushed the echo",
      remedied: "she smothered the echo in the muff as it went by",
    }
    :thin_air => Setback {
      arises: "the mountain air grew too thin for her",
      cause: "the wind went off with the best of the mountain air",
      effect: "she got only half a lungful from each breath",
      cured: "she got her wind back",
      remedied: "she swept together enough air for a proper breath with the fan",
    }
    :loose_icicles => Setback {
      arises: "icicles began dropping from the crag overhead",
      cause: "the sun got at the crag overhead",
      effect: "an icicle stuck quivering in the ground, and a row of others made ready to follow",
      cured: "she made the crag safe to pass under",
      remedied: "she knocked down the loosest icicles with the ice pick",
    }

    :pixie => Setback {
      arises: "a pixie muddled her north with her south",
      cause: "something giggled in the bracken",
      effect: "a pixie ran three times around her, and north and south changed places",
      cured: "she got her bearings back",
      remedied: "she put north back where it belonged with the compass",
    }
    :ghost => Setback {
      arises: "a highwayman's ghost demanded her money or her life",
      cause: "hoofbeats came over the moor, with no horse in them",
      effect: "a highwayman's ghost drew up, and bade her stand and deliver",
      cured: "she paid off the ghost",
      remedied: "she fobbed the ghost off with the button, stuck in the turf like a lost shilling",
    }
    :snare => Setback {
      arises: "a poacher's snare closed on her ankle, and came along with her",
      cause: "a loop of wire lay hidden in the heather",
      effect: "the snare closed on her ankle, and trailed after her, peg and all",
      cured: "she got out of the snare",
      remedied: "she slipped the snare off her ankle with a smear of salve",
    }
    :midges => Setback {
      arises: "a cloud of midges rose out of the heather",
      cause: "the air over the moor began to whine",
      effect: "midges settled on her by the hundred, and set her itching",
      cured: "she got clear of the midges",
      remedied: "she sent the midges off downwind with the fan",
    }

    :spilt_milk => Setback {
      arises: "one of the giant's milk bottles flooded the path",
      cause: "one of the giant's milk bottles slopped over",
      effect: "the milk spread across the path, as wide as a duck pond",
      cured: "she dried up the spilt milk",
      remedied: "she sopped up the milk with the sponge",
    }
    :wormhole_gale => Setback {
      arises: "a gale blew out of a wormhole in the giant's door",
      cause: "a wormhole began to whistle, low in the giant's door",
      effect: "the draft from the wormhole rose to a gale, and sent her staggering",
      cured: "she stopped the gale",
      remedied: "she bunged the wormhole with the hazelnut",
    }
    :bell_wire => Setback {
      arises: "she set the giant's doorbell trembling, on the very edge of ringing",
      cause: "she brushed against a wire beside the giant's door",
      effect: "far overhead the giant's doorbell began to tremble, and threatened to ring",
      cured: "she kept the doorbell from giving her away",
      remedied: "she steadied the doorbell's wire with a guy rope of silk",
    }
    :giants_sock => Setback {
      arises: "one of the giant's socks blew off the line, and landed in her way",
      cause: "something flapped on the giant's washing line",
      effect: "a sock as long as a barge flopped down in front of her",
      cured: "she got the giant's sock out of her way",
      remedied: "she picked out a loose end with the needle, and unraveled the sock",
    }

    :mousetrap => Setback {
      arises: "she found one of the giant's mousetraps set right in her way",
      cause: "there came a strong smell of cheese",
      effect: "a mousetrap as big as a hay cart stood in her way, quivering to go off",
      cured: "she made the mousetrap harmless",
      remedied: "she let down the mousetrap's spring with the toasting fork",
    }
    :pepper => Setback {
      arises: "the giant's pepper brought on a sneeze that would give her away",
      cause: "pepper came sifting down from the giant's table",
      effect: "a sneeze began to build in her, big enough to give her away",
      cured: "she got the sneeze over with, and nobody heard",
      remedied: "she let the sneeze off quietly inside the muff",
    }
    :runaway_pea => Setback {
      arises: "a pea rolled off the giant's plate, and came bowling after her",
      cause: "a pea as big as a pumpkin dropped off the giant's plate",
      effect: "the pea went bowling round and round the floor, missing her by less each time",
      cured: "she stopped the runaway pea",
      remedied: "she speared the pea with the toasting fork",
    }
    :gravy_tracks => Setback {
      arises: "she trod in the giant's gravy, and began leaving tracks",
      cause: "she trod in a splash of the giant's gravy",
      effect: "a line of small brown footprints followed her wherever she went",
      cured: "she covered her tracks",
      remedied: "she wiped the gravy off her soles and the floor with the rag",
    }

    :steam_jet => Setback {
      arises: "a jet of steam burst out of the dragon's hill",
      cause: "the rock beside her began to sing like a kettle",
      effect: "the hillside cracked, and steam shot across her way",
      cured: "she shut off the steam",
      remedied: "she plastered clay over the steaming crack with the trowel",
    }
    :old_bones => Setback {
      arises: "she brought down a heap of bones that the dragon had put out",
      cause: "her toe nudged the bottom bone of a heap",
      effect: "the bones of the dragon's old dinners came rattling down all around her",
      cured: "she laid the bones to rest",
      remedied: "she gave the bones a decent burial with the trowel",
    }
    :smoking_soles => Setback {
      arises: "the scorched ground set her soles smoking",
      cause: "she stood too long where the dragon had once breathed",
      effect: "the soles of her boots began to smoke",
      cured: "she cooled her boots",
      remedied: "she quenched her soles with a splash from the flask",
    }
    :vulture => Setback {
      arises: "a vulture came down to wait for whatever might be left of her",
      cause: "wings creaked above the dragon's cave",
      effect: "a vulture settled at her elbow, and began measuring her with its eye",
      cured: "she disappointed the vulture",
      remedied: "she played such a lively reel on the fiddle that the vulture gave up hope",
    }

    :live_coal => Setback {
      arises: "a live coal rolled up against a keg of gunpowder",
      cause: "something popped among the cinders",
      effect: "a live coal hopped out, and snuggled up to a keg of gunpowder",
      cured: "she kept the den from blowing up",
      remedied: "she carried the coal back to the cinders with the tongs",
    }
    :sliding_coins => Setback {
      arises: "coins began sliding off the hoard, louder and louder",
      cause: "one ducat slipped out from the bottom of the hoard",
      effect: "a stream of coins came chinking after the ducat, louder and louder",
      cured: "she stopped the coins from sliding",
      remedied: "she chocked the sliding coins with the button",
    }
    :greed => Setback {
      arises: "a dragonish greed came over her",
      cause: "the hoard winked at her",
      effect: "greed stole over her, until one crown seemed hardly enough",
      cured: "she shook off her greed",
      remedied: "she cured her greed with a taste of better gold from the honey pot",
    }
    :music_box => Setback {
      arises: "a music box in the hoard struck up a march",
      cause: "a jeweled lid flew open at the edge of the hoard",
      effect: "a music box struck up a march, and was working toward the part with the drums",
      cured: "she silenced the music box",
      remedied: "she jammed the works of the music box with the pin",
    }

    :creeper => Setback {
      arises: "a creeper reached down from the wizard's trellis, and kept tweaking her ears",
      cause: "a creeper unwound itself from the wizard's trellis",
      effect: "the creeper tweaked her ear, and came back for the other one",
      cured: "she taught the creeper some manners",
      remedied: "she pruned the creeper with the shears",
    }
    :gargoyle => Setback {
      arises: "a gargoyle started spitting gravel at her",
      cause: "something gargled on top of the wizard's gatepost",
      effect: "a gargoyle took aim, and spat a mouthful of gravel at her",
      cured: "she stopped the gargoyle's mouth",
      remedied: "she gummed the gargoyle's jaws together from the honey pot",
    }
    :mandrake => Setback {
      arises: "she kicked up a mandrake, which began to howl",
      cause: "her toe caught a tuft of leaves in the wizard's herb bed",
      effect: "up came a mandrake, howling like a baby",
      cured: "she put the mandrake back to bed",
      remedied: "she dug the mandrake in again with the spoon",
    }
    :cows_tail => Setback {
      arises: "a puddle of stale magic gave her a cow's tail",
      cause: "she trod in a puddle of stale magic, left over from years ago",
      effect: "a cow's tail sprouted behind her, and began to swish",
      cured: "she got rid of her tail",
      remedied: "she rubbed the tail away with the salve",
    }

    :inkblot => Setback {
      arises: "an inkblot got loose, and began writing down all that she did",
      cause: "an inkblot slid off the edge of the wizard's desk",
      effect: "the inkblot followed her over the floor, writing down all that she did",
      cured: "she put an end to the inkblot's tale-telling",
      remedied: "she soaked up the inkblot and all its writings with the blotter",
    }
    :biting_book => Setback {
      arises: "a book began snapping at her ankles",
      cause: "a clasp came undone on the bottom shelf",
      effect: "a fat black book flopped down, and snapped at her ankles",
      cured: "she muzzled the book",
      remedied: "she tied the book shut with the ribbon",
    }
    :brass_moon => Setback {
      arises: "a brass moon left the wizard's model of the heavens, and began circling her",
      cause: "she jogged the wizard's model of the heavens",
      effect: "a brass moon flew off its track, and began circling her instead",
      cured: "she put the moon back in the heavens",
      remedied: "she led the moon back to its track with the lantern, which it took for the sun",
    }
    :skull => Setback {
      arises: "a skull on the bookcase demanded the password",
      cause: "a skull on the bookcase cleared what had been its throat",
      effect: "the skull wanted the password, and began counting down from a thousand",
      cured: "she kept the skull from raising the alarm",
      remedied: "she polished the skull with the brush until it was too pleased to care",
    }

    :turnips => Setback {
      arises: "a market cart shed its load of turnips in front of her",
      cause: "the tailboard dropped on a cart that stood under the city wall",
      effect: "turnips came tumbling out, all over the road",
      cured: "she cleared the road of turnips",
      remedied: "she gathered up the turnips with the rake",
    }
    :peddler => Setback {
      arises: "a peddler set his heart on selling her a saucepan",
      cause: "a peddler came sidling along the city wall",
      effect: "the peddler got in front of her whichever way she turned, praising his saucepans",
      cured: "she shook off the peddler",
      remedied: "she scared the peddler away by trying to sell him the comb",
    }
    :likeness => Setback {
      arises: "she found her very likeness on a notice about a pie thief",
      cause: "a notice flapped on the city wall",
      effect: "the notice offered a reward for a pie thief, who had her very face",
      cured: "she made sure that nobody would take her for the pie thief",
      remedied: "she dipped the feather in mud, and gave the face on the notice a beard",
    }
    :geese => Setback {
      arises: "a flock of market geese mistook her for their goose girl",
      cause: "a flock of geese came waddling up the road to market",
      effect: "the geese took her for their goose girl, and crowded after her wherever she went",
      cured: "she got the geese to leave her alone",
      remedied: "she herded the geese into a market pen with the rake",
    }

    :rucked_carpet => Setback {
      arises: "the royal carpet rucked up in front of her",
      cause: "her heel dragged at the royal carpet",
      effect: "a ruck ran down the carpet, and rose as high as a stile",
      cured: "she got the royal carpet to lie flat",
      remedied: "she pressed the ruck out of the carpet with the flatiron",
    }
    :swooning_duchess => Setback {
      arises: "a duchess fainted at the sight of so much mud on one pair of boots",
      cause: "her muddy boots came under the eyeglass of a duchess",
      effect: "the duchess swooned, and took up a great deal of room",
      cured: "she brought the duchess round",
      remedied: "she revived the duchess with a whiff of the mint",
    }
    :jester => Setback {
      arises: "the court jester took to copying all that she did",
      cause: "little bells jingled just behind her",
      effect: "the jester was aping her every move, and the pages had begun to titter",
      cured: "she turned the laugh on the jester",
      remedied: "she tickled the jester with the feather until he gave in",
    }
    :rosette => Setback {
      arises: "the court usher ruled that she needed a fresh rosette",
      cause: "the court usher rapped three times with his staff",
      effect: "the usher ruled that nobody, high or low, might proceed without a fresh rosette",
      cured: "she satisfied the usher",
      remedied: "she knotted the ribbon into a rosette on her sleeve",
    }
  }
}
