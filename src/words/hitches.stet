// The words for the hitches.
import ../dice { Dice }
import ../helpers { Helper }
import ../hitches { Hitch }
import ./scripts { Script }
import ./setbacks { Setback }

pub fn script(hitch: Hitch, helper: Helper, dice: Dice) -> Script {
  words(hitch, helper.title(), "the {helper.tool()}").script(hitch.remedy, dice)
}

fn words(hitch: Hitch, owner: Str, tool: Str) -> Setback {
  match hitch {
    :tangled => Setback {
      arises: "{tool} turned out to be tangled in twine",
      cause: "{owner} reached for {tool}",
      effect: "a whole bird's nest of twine came with {tool}",
      cured: "she got {tool} untangled",
      remedied: "she picked the knots off {tool} with the tweezers",
    }
    :dusty => Setback {
      arises: "a heap of dust came down on {tool}",
      cause: "{owner} bumped into something",
      effect: "down came a heap of dust, and buried {tool}",
      cured: "she got the dust off {tool}",
      remedied: "she brushed {tool} clean",
    }
    :mislaid => Setback {
      arises: "{owner} could not think where {tool} had got to",
      cause: "{owner} turned around to get {tool}",
      effect: "there was nothing where {tool} should have been but a dark corner",
      cured: "she tracked down {tool}",
      remedied: "she shone the lantern into the corner, and there lay {tool}",
    }
    :caterpillar => Setback {
      arises: "a caterpillar had settled on {tool}, and would not be moved",
      cause: "a caterpillar climbed onto {tool}",
      effect: "the caterpillar announced that it meant to live there",
      cured: "she found the caterpillar other lodgings",
      remedied: "she coaxed the caterpillar onto the dock leaf",
    }
    :second_thoughts => Setback {
      arises: "{owner} began to have second thoughts",
      cause: "{owner} remembered a cousin who had once lent something",
      effect: "the cousin had never seen it again, said {owner} darkly",
      cured: "she put {owner} in a more generous mood",
      remedied: "she sweetened {owner} with a taste from the honey pot",
    }
    :smeared => Setback {
      arises: "she saw that she had left a smear on {tool}",
      cause: "the light caught {tool}",
      effect: "there on {tool} was a smear, just the shape of her thumb",
      cured: "she got {tool} clean",
      remedied: "she rubbed {tool} with the rag until the smear was gone",
    }
    :burrs => Setback {
      arises: "she found {tool} stuck all over with burrs",
      cause: "she let {tool} brush against her skirt",
      effect: "every burr on her skirt moved over to {tool}",
      cured: "she got the burrs off {tool}",
      remedied: "she raked the burrs off {tool} with the comb",
    }
    :napping => Setback {
      arises: "she found that {owner} had dropped off to sleep",
      cause: "she gave {owner} a nudge, and nothing came of it",
      effect: "{owner} let out a long, peaceful snore",
      cured: "she woke {owner} up",
      remedied: "she tickled {owner} awake with the feather",
    }
    :stuck_fast => Setback {
      arises: "a blob of resin stuck {tool} to her hand",
      cause: "something tacky had got onto {tool}",
      effect: "she opened her hand, and {tool} stayed where it was",
      cured: "she got herself unstuck from {tool}",
      remedied: "she softened the resin with a drop from the oil can",
    }
    :moping => Setback {
      arises: "she found {owner} too gloomy to notice her",
      cause: "{owner} had begun to think that {tool} was gone forever",
      effect: "{owner} sat and sighed, and would not look up",
      cured: "she cheered {owner} up",
      remedied: "she played the fiddle until {owner} had to smile",
    }
  }
}
