// All that's said about one trouble.
import ../dice { Dice }
import ../troubles { Remedy }
import ./wording { Wording }

pub data Script {
  arises: Wording,
  cured: Text,        // the whole cure, from getting the remedy to being done with it
  remedied: Wording,  // just the use of the remedy
}

// Gives beats to the use of a small remedy.
pub fn attempt(success: Str, remedy: Remedy, dice: Dice) -> Wording {
  thing = "the {remedy.noun()}"
  dice.pick([
    Wording(
      success,
      "she set straight to work with {thing}",
      "her first try only made matters worse",
      "she tried again, and this time {success}",
    ),
    Wording(
      success,
      "she turned {thing} this way and that",
      "she worked out how the thing might be done",
      "{success}, as neatly as you please",
    ),
    Wording(
      success,
      "she got {thing} ready",
      "she put out the tip of her tongue, as she did for all serious work",
      "{success}, taking her time",
    ),
    Wording(
      success,
      "she had her doubts about {thing}",
      "she reckoned that this could be no harder than dressing a millstone",
      "{success}, and it was no harder",
    ),
  ])
}
