// Whether a beat is held up, and by what kind of setback.
import ./address { Part }
import ./dice { Dice }

// The dice choose among the setbacks of that kind.
pub type Lot = snag(Dice) | mishap(Dice) | calm

pub fn roll(dice: Dice) -> Lot {
  if dice.one_in(3) { return :calm }

  // A place has as many mishaps as there are openers, so the same dice would pair them off.
  other = dice.staggered()
  if other.one_in(3) { :mishap(other) } else { :snag(dice) }
}

// One of the place's mishaps, or one of the snags that hinder what she's doing, by its position.
type Card = mishap(u8) | snag(u8) | calm

// A chapter has three beats in which she meets its trial, and three in which she reaches its
// milestone. No place has the same mishap twice, counting both chapters in the lair, and no manner
// has the same snag twice. A journey's first beat may take her out of a place.
table hand(act: Part, chapter: Part) -> ([Card; 3], [Card; 3]) {
  :first  | :first  => ([:mishap(0), :snag(0), :mishap(1)], [:mishap(2), :mishap(3), :calm])
  :first  | :second => ([:mishap(0), :mishap(1), :mishap(2)], [:mishap(3), :calm, :snag(0)])
  :first  | :third  => ([:mishap(0), :mishap(1), :mishap(2)], [:mishap(3), :snag(1), :calm])
  :second | :first  => ([:mishap(0), :mishap(1), :mishap(2)], [:mishap(3), :calm, :snag(2)])
  :second | :second => ([:mishap(0), :snag(1), :calm], [:mishap(1), :snag(0), :snag(1)])
  :second | :third  => ([:mishap(2), :calm, :snag(2)], [:mishap(3), :calm, :calm])
  :third  | :first  => ([:mishap(0), :mishap(1), :mishap(2)], [:mishap(3), :snag(3), :calm])
  :third  | :second => ([:mishap(0), :mishap(1), :mishap(2)], [:mishap(3), :calm, :snag(4)])
  :third  | :third  => ([:mishap(0), :snag(3), :mishap(1)], [:mishap(2), :mishap(3), :snag(4)])
}

// A beat with four digits has its lot dealt and not rolled, so that no setback strikes twice in the
// first five levels. `cut` is the same all through a tale, and says where the positions start.
pub fn deal(address: [Part], cut: u8) -> Lot? {
  [act, chapter, step, beat] = address else return none
  (meeting, reaching) = hand(act, chapter)
  cards = if step == :first { meeting } else { reaching }
  match cards[Int(beat)] {
    :mishap(position) => :mishap(Dice.new(u64(cut) + position))
    :snag(position) => :snag(Dice.new(u64(cut) + position))
    :calm => :calm
  }
}
