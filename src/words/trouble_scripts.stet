// Finds the script for any trouble.
import ../dice { Dice }
import ../troubles { Trouble }
import ../world { World }
import ./chores
import ./local_setbacks
import ./scripts { Script }
import ./setbacks
import ./trials
import ./trifles

pub fn script_for(trouble: Trouble, world: World, dice: Dice) -> Script {
  match trouble {
    :trial(trial) => trials.script(trial, world.keeper)
    :chore(person) => chores.script(person, dice)
    :wish(creature, trifle) => trifles.wish(creature, trifle, world, dice)
    :snag(snag) => setbacks.snag_script(snag, dice)
    :mishap(mishap) => local_setbacks.script(mishap, dice)
    :hitch(hitch, helper) => setbacks.hitch_script(hitch, helper, dice)
  }
}
