// The words for what each person wants done before he will lend his tool.
import ../dice { Dice }
import ../helpers { Person }
import ../troubles { chore_remedy }
import ./scripts { Script, attempt }
import ./wording { Wording, with_article }

data Chore { found: Text, complaint: Text, cured: Text, remedied: Text }

pub fn script(person: Person, dice: Dice) -> Script {
  Chore { found, complaint, cured, remedied } = chore(person)
  owner = person.title
  tool = with_article(person.tool)
  asking = dice.pick([
    "{owner} had {tool}, but would lend nothing while {complaint}",
    "she asked {owner} for {tool}, but he was out of temper because {complaint}",
    "she went to {owner} for {tool}, and he told her, at length, that {complaint}",
    "she needed {tool}, but all that {owner} would talk about was how {complaint}",
  ])

  Script {
    arises: Wording(
      asking,
      "she found {owner} {found}",
      "she asked {owner} for the loan of {tool}",
      "{owner} said that he could think of no such thing while {complaint}",
    ),
    cured,
    remedied: attempt(remedied, chore_remedy(person), dice),
  }
}

fn chore(person: Person) -> Chore {
  match person {
    :eel_catcher => Chore {
      found: "sitting by the millrace with his chin in his hands",
      complaint: "his eels kept escaping through a hole in the net",
      cured: "she mended the eel-catcher's net",
      remedied: "she darned the hole in the net with the spider's silk",
    }
    :woodcutter => Chore {
      found: "on a stump, sucking his thumb",
      complaint: "he had a thorn under his thumbnail",
      cured: "she got the thorn out of the woodcutter's thumb",
      remedied: "she drew the thorn out of the woodcutter's thumb with the tweezers",
    }
    :boatwright => Chore {
      found: "shivering under an upturned boat",
      complaint: "his coat had lost its only button",
      cured: "she put a stop to the boatwright's shivering",
      remedied: "she fastened the boatwright's coat with the button",
    }
    :peat_cutter => Chore {
      found: "by the sound of his hopping",  // She is in the fog.
      complaint: "one of his boots was at the bottom of a dark hole",
      cured: "she got the peat-cutter's boot back",
      remedied: "she lowered the lantern into the hole, and hooked the peat-cutter's boot with it",
    }
    :hermit => Chore {
      found: "in his hut, bent nearly double",
      complaint: "his beard was knotted to his bedpost",
      cured: "she set the hermit free from his bedpost",
      remedied: "she combed twenty years of knots out of the hermit's beard",
    }
    :shepherd => Chore {
      found: "walking up and down with a lamb on his shoulder",
      complaint: "his smallest lamb would not go to sleep",
      cured: "she got the shepherd's lamb to sleep",
      remedied: "she fiddled a lullaby until the lamb dropped off",
    }
    :thatcher => Chore {
      found: "keeping his back very carefully to the giant's wall",
      complaint: "his breeches had split from top to bottom",
      cured: "she made the thatcher decent again",
      remedied: "she stitched up the thatcher's breeches with the needle",
    }
    :harper => Chore {
      found: "under the table, blowing on his nails",
      complaint: "his hands were blue with cold",
      cured: "she warmed the harper's hands",
      remedied: "she thawed the harper's hands in the muff",
    }
    :cook => Chore {
      found: "wilting beside a pot the size of a pond",
      complaint: "the heat was making his head swim",
      cured: "she cooled the cook down",
      remedied: "she fanned the cook from crimson back to pink",
    }
    :miner => Chore {
      found: "going flap, flap, flap around the rocks",
      complaint: "the sole was hanging off his boot",
      cured: "she cobbled the miner's boot",
      remedied: "she tacked the miner's sole back on with the hammer",
    }
    :knight => Chore {
      found: "behind a rock, where he had been biding his time for years",
      complaint: "his visor was rusted shut",
      cured: "she got the knight's visor open",
      remedied: "she eased the knight's visor with three drops from the oil can",
    }
    :goblin => Chore {
      found: "hopping about among the cinders",
      complaint: "he had burnt his toes",
      cured: "she soothed the goblin's toes",
      remedied: "she dabbed salve on each of the goblin's fourteen toes",
    }
    :painter => Chore {
      found: "winking furiously at a sign that said KEEP OUT",
      complaint: "he had a speck of gold leaf in his eye",
      cured: "she got the speck out of the sign painter's eye",
      remedied: "she whisked the speck from the sign painter's eye with the feather",
    }
    :apprentice => Chore {
      found: "behind a curtain, bouncing slightly",
      complaint: "his hiccups kept turning into moths",
      cured: "she cured the apprentice's hiccups",
      remedied: "she made the apprentice drink from the wrong side of the flask",
    }
    :boot_boy => Chore {
      found: "weeping into a slipper",
      complaint: "he had seven-league boots to clean, with seven leagues of mud on them",
      cured: "she cleaned the boot boy's boots for him",
      remedied: "she brushed the seven-league boots until they shone",
    }
    :crier => Chore {
      found: "under the wall, opening and shutting his mouth",
      complaint: "his throat was too sore for anything but whispers",
      cured: "she gave the town crier back his voice",
      remedied: "she dosed the town crier from the honey pot until he could bellow",
    }
    :goldsmith => Chore {
      found: "at the back of the court, bowing to a pillar",
      complaint: "his spectacles had come apart at the hinge",
      cured: "she mended the goldsmith's spectacles",
      remedied: "she fixed the hinge of the goldsmith's spectacles with the pin",
    }
  }
}
