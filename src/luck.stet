// Whether a beat is held up, and by what kind of setback.
import ./dice { Dice }

// The dice choose among the setbacks of that kind.
pub type Lot = snag(Dice) | mishap(Dice) | calm

pub fn roll(dice: Dice) -> Lot {
  if dice.one_in(3) { return :calm }

  // A place has as many mishaps as there are openers, so the same dice would pair them off.
  other = dice.staggered()
  if other.one_in(3) { :mishap(other) } else { :snag(dice) }
}
