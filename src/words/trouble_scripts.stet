// Finds the script for any trouble.
import ../dice { Dice }
import ../troubles { Trouble }
import ../world { World }
import ./chores
import ./hitches
import ./mishaps
import ./scripts { Script }
import ./snags
import ./trials
import ./trifles

pub fn script_for(trouble: Trouble, world: World, dice: Dice) -> Script {
  match trouble {
    :trial(trial) => trials.script(trial, world.keeper)
    :chore(person) => chores.script(person, dice)
    :wish(creature, trifle) => trifles.wish(creature, trifle, world, dice)
    :snag(snag) => snags.script(snag, dice)
    :mishap(mishap) => mishaps.script(mishap, dice)
    :hitch(hitch, helper) => hitches.script(hitch, helper, dice)
  }
}
