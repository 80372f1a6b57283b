// The choices that are made for one sentence. They follow from its address alone.
import random
import ./address { Part }

// Sentences at the same depth count up from left to right.
pub type Dice { count: u64 }

pub fn Dice.new(count: u64) -> Dice { Dice { count } }

pub fn Dice.for_part(self, part: Part) -> Dice { Dice { count: @count *% 3 +% u64(part.number) } }

// This is a prime that's larger than any list of choices, so an event that's told again and again
// goes through them all instead of circling a few. `resumptions` in words/telling.stet relies on
// its value too.
pub const retelling_stride = 13

// For an event that's told again.
pub fn Dice.again(self) -> Dice { Dice { count: @count +% retelling_stride } }

// For a second choice, which would otherwise always go with the same first one. Neighbors still
// take the choices in turn, but skip one now and then.
pub fn Dice.staggered(self) -> Dice { Dice { count: @count +% @count / 7 } }

// Neighbors take the choices in turn, which repeats less than chance would. Keep the number of
// choices from being a multiple of three, or the same part of each passage would get the same few.
pub fn Dice.turn(self, choices: Int) -> Int {
  require choices > 0

  claim 0 <= result < choices

  Int(@count % u64(choices))
}

pub fn Dice.pick<T: Copy>(self, choices: [T]) -> T { choices[@turn(choices.size)] }

// A choice that has nothing to do with `turn`.
pub fn Dice.one_in(self, odds: Int) -> Bool {
  var rng = random.new(@count)
  rng.below(odds) == 0
}

test "the same part of neighboring passages gets each choice before any repeats" (start: u32) {
  picks = Part.all.map(part => Dice.new(start).for_part(part).for_part(:second).turn(4))
  expect Set.of(picks).size == 3
}
