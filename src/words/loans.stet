// The words for borrowing a tool and giving it back. They have to suit any helper and any tool.
import ../dice { Dice }
import ../helpers { Helper }
import ./wording { Wording, with_article }

pub fn borrow(helper: Helper, dice: Dice) -> Text {
  owner = helper.title()
  tool = with_article(helper.tool())
  dice.pick([
    "she borrowed {tool} from {owner}",
    "she talked {owner} into lending her {tool}",
    "she went to {owner}, and came away with {tool}",
    "she got the loan of {tool} from {owner}",
    "she persuaded {owner} to trust her with {tool}",
  ])
}

pub fn lend(helper: Helper, dice: Dice) -> Wording {
  owner = helper.title()
  tool = "the {helper.tool()}"
  dice.pick([
    Wording(
      "{owner} lent her {tool}",
      "{owner} gave {tool} a fond look",
      "{owner} showed her which way up to hold {tool}",
      "she took {tool}, and promised to bring it back",
    ),
    Wording(
      "{owner} handed over {tool}",
      "{owner} looked her up and down",
      "{owner} decided that she had an honest face",
      "{owner} put {tool} into her hands",
    ),
    Wording(
      "{owner} said that she might have {tool} for a little while",
      "{owner} told her that {tool} had been in the family for generations",
      "she said that she would treat {tool} like one of her own relations",
      "{owner} let go of {tool}, a little at a time",
    ),
    Wording(
      "{owner} parted with {tool}, and told her to mind how she used it",
      "{owner} thought of all that could happen to {tool}",
      "{owner} gave her a list of things not to do with {tool}",
      "she agreed to everything, and took {tool}",
    ),
  ])
}

pub fn give_back(helper: Helper, dice: Dice) -> Wording {
  owner = helper.title()
  tool = "the {helper.tool()}"
  dice.pick([
    Wording(
      "she gave {tool} back to {owner}",
      "she looked {tool} over, to see that it had come to no harm",
      "she took {tool} to {owner}",
      "she handed {tool} back, and said thank you",
    ),
    Wording(
      "she returned {tool}, and {owner} wished her luck",
      "she told {owner} how well {tool} had done",
      "{owner} tried not to look proud",
      "{owner} took {tool} back, and wished her luck",
    ),
    Wording(
      "she took {tool} back to {owner}, though she would have liked to keep it",
      "she thought how handy {tool} would be to keep",
      "she thought how {owner} would feel without {tool}",
      "she gave {tool} back quickly, before she could think anything else",
    ),
    Wording(
      "{owner} had {tool} back, as good as ever",
      "she held out {tool} to {owner}",
      "{owner} peered at {tool} from every side",
      "{owner} could find nothing to complain of, and put {tool} away",
    ),
    Wording(
      "she brought {tool} back to {owner}, with thanks",
      "she gave {tool} a last rub with her sleeve",
      "she thanked {owner}, who said that it was nothing",
      "she laid {tool} back where it belonged",
    ),
  ])
}
