// Finds the script for any trouble.
import ../troubles { Trouble }
import ../world { World }
import ./scripts { Script }
import ./trials

pub fn script(trouble: Trouble, world: World) -> Script {
  match trouble {
    :trial(trial) => trials.script(trial, world.keeper)
  }
}
