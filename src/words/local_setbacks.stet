// The words for each place's own setbacks. One can strike before, during or after the trial there,
// so its words leave alone whatever the plot changes. It can strike again, so it uses nothing up.
// She runs errands until it's cured, so it never holds her in one spot or takes what she wears.
import ../dice { Dice }
import ../mishaps { Mishap }
import ./scripts { Script }
import ./setbacks { Setback }

pub fn script(mishap: Mishap, dice: Dice) -> Script { words(mishap).script(mishap.remedy, dice) }

fn words(mishap: Mishap) -> Setback {
  match mishap {
    :split_sack => Setback {
      arises: "a flour sack split down its seam",
      cause: "she bumped against a flour sack",
      effect: "the sack's seam gave way, and good white flour began to pour out",
      solved: "she saved the sack of flour",
      remedied: "she sewed up the sack with the bodkin",
    }
    :swinging_hoist => Setback {
      arises: "the hook of the sack hoist began swinging at her",
      cause: "a draft caught the rope that hung from the mill loft",
      effect: "the hoist's iron hook swung to and fro, just at the height of her ears",
      solved: "she made the hoist safe",
      remedied: "she tied back the hoist's hook with the string",
    }
    :mixed_grain => Setback {
      arises: "she knocked a measure of barley into the wheat bin",
      cause: "her elbow caught a measure of barley",
      effect: "the barley went pattering in among her father's best wheat",
      solved: "she sorted the barley from the wheat",
      remedied: "she picked the barley out of the wheat with the tweezers",
    }
    :sprung_hoop => Setback {
      arises: "a hoop sprang off the bran tub",
      cause: "the bran tub gave a warning creak",
      effect: "a hoop slid off the tub, and the staves began to open like a daisy",
      solved: "she put the bran tub back together",
      remedied: "she drove the hoop back onto the tub with the hammer",
    }
  }
}
