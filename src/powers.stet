// What a trouble can keep her from doing, from when she meets it until it's put right.
import ./troubles { Trouble }

pub type Power = speak | see | use_fingers

pub table taken_by(trouble: Trouble) -> Power? {
  :snag(:hiccups) or :snag(:blush) or :snag(:lost_voice) => :speak
  :snag(:hair_in_eyes) or :snag(:shadow) or :snag(:cobweb) or :trial(:fog) => :see
  :snag(:numb_fingers) or :hitch(:stuck_fast, _) => :use_fingers
  else => none
}
