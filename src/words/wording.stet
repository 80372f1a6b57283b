import ../powers { Power }
import ../world { World }

// The words for a step, as one clause and as three. A clause has no capital at its start and no
// full stop, so that something can be put in front of it. Other sentences may come between two
// beats, so a beat can't say "it" or "he" of something in the beat before. They may be a whole
// errand, so every beat has to leave her on her own two feet, with her eyes open.
pub data Wording { whole: Text, beats: [Text; 3] }

pub fn Wording.new(
  take whole: Text,
  take first: Text,
  take second: Text,
  take third: Text,
) -> Wording {
  Wording { whole, beats: [first, second, third] }
}

// The first words if she has the power, and otherwise the second.
pub fn if_able(world: World, power: Power, take able: Text, take unable: Text) -> Text {
  if world.can(power) { able } else { unable }
}

pub fn with_article(noun: Str) -> Text {
  if "aeiou".has(noun[0]) { "an {noun}" } else { "a {noun}" }
}

expect with_article("oil can") == "an oil can" and with_article("button") == "a button"
