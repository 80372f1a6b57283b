// The words for borrowing a tool and giving it back. They have to suit any helper and any tool,
// and any state that she is in.
import ../dice { Dice }
import ../helpers { Helper }
import ../world { World }
import ./wording { Wording, if_able, with_article }

pub fn borrow(helper: Helper, world: World, dice: Dice) -> Text {
  owner = helper.title()
  tool = with_article(helper.tool())
  dice.pick([
    "she borrowed {tool} from {owner}",
    if_able(
      world,
      :speak,
      "she talked {owner} into lending her {tool}",
      "she made signs to {owner} until she was lent {tool}",
    ),
    "she went to {owner}, and came away with {tool}",
    "she got the loan of {tool} from {owner}",
    if_able(
      world,
      :speak,
      "she persuaded {owner} to trust her with {tool}",
      "she pulled such a pitiful face that {owner} trusted her with {tool}",
    ),
  ])
}

pub fn lend(helper: Helper, world: World, dice: Dice) -> Wording {
  owner = helper.title()
  tool = "the {helper.tool()}"
  dice.pick([
    Wording(
      "{owner} lent her {tool}",
      "{owner} gave {tool} a fond look",
      "{owner} explained which way up to hold {tool}",
      if_able(
        world,
        :speak,
        "she took {tool}, and promised to bring it back",
        "she took {tool} as carefully as if it were an egg",
      ),
    ),
    Wording(
      "{owner} handed over {tool}",
      "{owner} looked her up and down",
      "{owner} decided that she had an honest face",
      "{owner} put {tool} into her hands",
    ),
    Wording(
      "{owner} said that she might have {tool} for a little while",
      "{owner} told her that {tool} had been in the family for generations",
      if_able(
        world,
        :speak,
        "she said that she would treat {tool} like one of her own relations",
        "she curtsied to {tool}, out of respect for its age",
      ),
      "{owner} let go of {tool}, a little at a time",
    ),
    Wording(
      "{owner} parted with {tool}, and told her to mind how she used it",
      "{owner} thought of all that could happen to {tool}",
      "{owner} gave her a list of things not to do with {tool}",
      if_able(
        world,
        :speak,
        "she agreed to everything, and took {tool}",
        "she nodded until her neck ached, and took {tool}",
      ),
    ),
  ])
}

pub fn give_back(helper: Helper, world: World, dice: Dice) -> Wording {
  owner = helper.title()
  tool = "the {helper.tool()}"
  dice.pick([
    Wording(
      "she gave {tool} back to {owner}",
      if_able(
        world,
        :see,
        "she looked {tool} over, to see that it had come to no harm",
        "she gave {tool} a shake, and heard nothing fall off",
      ),
      "she took {tool} to {owner}",
      if_able(
        world,
        :speak,
        "she handed {tool} back, and said thank you",
        "she handed {tool} back, with her best curtsy",
      ),
    ),
    Wording(
      "she returned {tool}, and {owner} wished her luck",
      if_able(
        world,
        :speak,
        "she told {owner} how well {tool} had done",
        "she patted {tool} in front of {owner}, as one pats a good horse",
      ),
      "{owner} tried not to look proud",
      "{owner} took {tool} back, and wished her luck",
    ),
    Wording(
      "she took {tool} back to {owner}, though she would have liked to keep it",
      "she thought how handy {tool} would be to keep",
      "she thought how {owner} would feel without {tool}",
      "she gave {tool} back quickly, before she could think anything else",
    ),
    Wording(
      "{owner} had {tool} back, as good as ever",
      "she held out {tool} to {owner}",
      "{owner} peered at {tool} from every side",
      "{owner} could find nothing to complain of, and put {tool} away",
    ),
    Wording(
      if_able(
        world,
        :speak,
        "she brought {tool} back to {owner}, with thanks",
        "she brought {tool} back to {owner}, with a grateful smile",
      ),
      "she gave {tool} a last rub with her sleeve",
      if_able(
        world,
        :speak,
        "she thanked {owner}, who said that it was nothing",
        "she beamed at {owner}, who said that it was nothing",
      ),
      "she laid {tool} back where it belonged",
    ),
  ])
}
