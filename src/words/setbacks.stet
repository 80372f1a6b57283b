// The form that the words for every setback take, whether it's a snag, a mishap or a hitch.
import ../dice { Dice }
import ../troubles { Remedy }
import ./scripts { Script, attempt }
import ./wording { Wording, with_article }

// `cause` and `effect` are the first two beats of `arises`.
pub data Setback { arises: Text, cause: Text, effect: Text, cured: Text, remedied: Text }

pub fn Setback.script(self, remedy: Remedy, dice: Dice) -> Script {
  thing = with_article(remedy.noun())
  realizes = dice.pick([
    "she knew that there would be no getting on without {thing}",
    "she thought of a word that the miller had not taught her, and wished for {thing}",
    "she tried to take no notice, but what she needed was {thing}",
    "she thought what a difference {thing} would make",
  ])

  Script {
    arises: Wording(@arises, @cause, @effect, realizes),
    cured: @cured,
    remedied: attempt(@remedied, remedy, dice),
  }
}
