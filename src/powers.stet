// What a trouble can keep her from doing, from when she meets it until it's put right.
import ./troubles { Trouble }

pub type Power = speak | see

pub fn Power.lost_to(self) -> List<Trouble> {
  match self {
    :speak => [:snag(:hiccups), :snag(:blush), :snag(:lost_voice)]
    :see => [:snag(:hair_in_eyes), :snag(:shadow), :snag(:cobweb), :trial(:fog)]
  }
}
