// What a trouble can keep her from doing, from when she meets it until it's put right.
import ./troubles { Trouble }

pub type Power = speak

pub fn Power.lost_to(self) -> List<Trouble> {
  match self {
    :speak => [:snag(:hiccups), :snag(:blush), :snag(:lost_voice)]
  }
}
