// The words for the small setbacks.
import ../dice { Dice }
import ../helpers { Helper }
import ../snags { Hitch, Snag }
import ../troubles { Remedy }
import ./scripts { Script, attempt }
import ./wording { Wording, with_article }

// `cause` and `effect` are the first two beats of `arises`.
pub data Setback { arises: Text, cause: Text, effect: Text, cured: Text, remedied: Text }

pub fn Setback.script(self, remedy: Remedy, dice: Dice) -> Script {
  thing = with_article(remedy.noun())
  realizes = dice.pick([
    "she knew that there would be no getting on without {thing}",
    "she thought of a word that the miller had not taught her, and wished for {thing}",
    "she tried to take no notice, but what she needed was {thing}",
    "she thought what a difference {thing} would make",
  ])

  Script {
    arises: Wording(@arises, @cause, @effect, realizes),
    cured: @cured,
    remedied: attempt(@remedied, remedy, dice),
  }
}

pub fn snag_script(snag: Snag, dice: Dice) -> Script { snag_words(snag).script(snag.remedy, dice) }

pub fn hitch_script(hitch: Hitch, helper: Helper, dice: Dice) -> Script {
  hitch_words(hitch, helper.title(), "the {helper.tool()}").script(hitch.remedy, dice)
}

fn snag_words(snag: Snag) -> Setback {
  match snag {
    :stone_in_boot => Setback {
      arises: "a stone got into her boot",
      cause: "something rattled down inside her boot",
      effect: "a stone settled just under her heel",
      cured: "she got the stone out of her boot",
      remedied: "she fished the stone out of her boot with the spoon",
    }
    :broken_lace => Setback {
      arises: "one of her bootlaces snapped",
      cause: "she trod on her own bootlace",
      effect: "the lace snapped, and her boot gaped like a fish",
      cured: "she found a way to keep her boot on",
      remedied: "she laced up her boot with the string",
    }
    :torn_hem => Setback {
      arises: "her hem came down and tripped her",
      cause: "a stitch gave way in her hem",
      effect: "a yard of hem came down and wound around her ankle",
      cured: "she put her hem to rights",
      remedied: "she tacked up her hem with the needle",
    }
    :loose_heel => Setback {
      arises: "the heel of her boot worked loose",
      cause: "a nail squeaked in her boot",
      effect: "her boot heel swung around to face the front",
      cured: "she fixed her boot heel",
      remedied: "she knocked her boot heel tight with the hammer",
    }
    :blister => Setback {
      arises: "a blister began to trouble her",
      cause: "her stocking wrinkled up inside her boot",
      effect: "the wrinkle raised a blister as big as a pea",
      cured: "she doctored her blister",
      remedied: "she padded her blister with the dock leaf",
    }
    :hiccups => Setback {
      arises: "she got the hiccups",
      cause: "she drew breath too quickly",
      effect: "she opened her mouth, and all that came out was a hiccup",
      cured: "she got rid of her hiccups",
      remedied: "she drowned her hiccups in nine sips from the flask",
    }
    :runny_nose => Setback {
      arises: "her nose began to run",
      cause: "something tickled, high up in her nose",
      effect: "she sniffed, and had to sniff again",
      cured: "she made her nose fit for company",
      remedied: "she blew her nose on the rag",
    }
    :blush => Setback {
      arises: "she blushed too hard to speak",
      cause: "she thought how silly she might sound",
      effect: "a blush climbed from her collar to her hair",
      cured: "she got her face back to its usual color",
      remedied: "she cooled her cheeks with the fan",
    }
    :lost_voice => Setback {
      arises: "her voice dried up",
      cause: "her throat began to prickle",
      effect: "she tried a word, and it came out as a croak",
      cured: "she got her voice back",
      remedied: "she soothed her throat with a lick from the honey pot",
    }
    :lost_nerve => Setback {
      arises: "her nerve failed her",
      cause: "she remembered how large the world was, and how small she was in it",
      effect: "her heart sank into her boots",
      cured: "she plucked up her courage",
      remedied: "she scraped a jig on the fiddle until she felt brave",
    }
    :splinter => Setback {
      arises: "she ran a splinter into her finger",
      cause: "something pricked her finger",
      effect: "she found a splinter there, gone in too far for teeth",
      cured: "she got the splinter out",
      remedied: "she drew the splinter with the tweezers",
    }
    :numb_fingers => Setback {
      arises: "her fingers went numb",
      cause: "a chill crept up her sleeves",
      effect: "her fingers turned as stiff as clothes pegs",
      cured: "she brought her fingers back to life",
      remedied: "she warmed her fingers in the muff",
    }
    :flapping_cuff => Setback {
      arises: "the button flew off her cuff",
      cause: "a thread gave way at her wrist",
      effect: "her cuff button shot off for good, and the cuff flopped over her hand",
      cured: "she stopped her cuff from flapping",
      remedied: "she did up her cuff with the new button",
    }
    :trailing_shawl => Setback {
      arises: "her shawl came adrift and got in her way",
      cause: "one end of her shawl slipped off her shoulder",
      effect: "her shawl slid down, and tangled in her elbows",
      cured: "she got her shawl under control",
      remedied: "she fastened her shawl with the pin",
    }
    :skinned_knuckle => Setback {
      arises: "she skinned a knuckle",
      cause: "her hand slipped",
      effect: "her knuckle came up as red as a radish",
      cured: "she tended her knuckle",
      remedied: "she dabbed her knuckle with the salve",
    }
    :hair_in_eyes => Setback {
      arises: "her hair fell over her eyes",
      cause: "her plait began to come undone",
      effect: "down came her hair like a curtain",
      cured: "she got her hair out of her eyes",
      remedied: "she combed back her hair, and plaited it tight",
    }
    :speck_in_eye => Setback {
      arises: "a speck flew into her eye",
      cause: "a speck came drifting by, with all the world to choose from",
      effect: "the speck chose her left eye",
      cured: "she got the speck out of her eye",
      remedied: "she flicked the speck from her eye with the feather",
    }
    :drowsiness => Setback {
      arises: "she came over sleepy",
      cause: "a yawn crept up on her",
      effect: "her eyelids grew as heavy as two sacks of meal",
      cured: "she woke herself up",
      remedied: "she chewed the mint until she was wide awake",
    }
    :shadow => Setback {
      arises: "a shadow fell just where she wanted to look",
      cause: "something came between her and the light",
      effect: "she peered into the shadow, and could make out nothing",
      cured: "she got some light on the matter",
      remedied: "she chased off the shadow with the lantern",
    }
    :cobweb => Setback {
      arises: "a cobweb drifted across her face",
      cause: "something soft touched her nose",
      effect: "an old cobweb wrapped itself around her head",
      cured: "she got free of the cobweb",
      remedied: "she swept the cobweb off her face with the brush",
    }
  }
}

fn hitch_words(hitch: Hitch, owner: Str, tool: Str) -> Setback {
  match hitch {
    :tangled => Setback {
      arises: "{tool} turned out to be tangled in twine",
      cause: "{owner} reached for {tool}",
      effect: "a whole bird's nest of twine came with {tool}",
      cured: "she got {tool} untangled",
      remedied: "she picked the knots off {tool} with the tweezers",
    }
    :dusty => Setback {
      arises: "a heap of dust came down on {tool}",
      cause: "{owner} bumped into something",
      effect: "down came a heap of dust, and buried {tool}",
      cured: "she got the dust off {tool}",
      remedied: "she brushed {tool} clean",
    }
    :mislaid => Setback {
      arises: "{owner} could not think where {tool} had got to",
      cause: "{owner} turned around to get {tool}",
      effect: "there was nothing where {tool} should have been but a dark corner",
      cured: "she tracked down {tool}",
      remedied: "she shone the lantern into the corner, and there lay {tool}",
    }
    :caterpillar => Setback {
      arises: "a caterpillar had settled on {tool}, and would not be moved",
      cause: "a caterpillar climbed onto {tool}",
      effect: "the caterpillar announced that it meant to live there",
      cured: "she found the caterpillar other lodgings",
      remedied: "she coaxed the caterpillar onto the dock leaf",
    }
    :second_thoughts => Setback {
      arises: "{owner} began to have second thoughts",
      cause: "{owner} remembered a cousin who had once lent something",
      effect: "the cousin had never seen it again, said {owner} darkly",
      cured: "she put {owner} in a more generous mood",
      remedied: "she sweetened {owner} with a taste from the honey pot",
    }
    :smeared => Setback {
      arises: "she saw that she had left a smear on {tool}",
      cause: "the light caught {tool}",
      effect: "there on {tool} was a smear, just the shape of her thumb",
      cured: "she got {tool} clean",
      remedied: "she rubbed {tool} with the rag until the smear was gone",
    }
    :burrs => Setback {
      arises: "she found {tool} stuck all over with burrs",
      cause: "she let {tool} brush against her skirt",
      effect: "every burr on her skirt moved over to {tool}",
      cured: "she got the burrs off {tool}",
      remedied: "she raked the burrs off {tool} with the comb",
    }
    :napping => Setback {
      arises: "she found that {owner} had dropped off to sleep",
      cause: "she gave {owner} a nudge, and nothing came of it",
      effect: "{owner} let out a long, peaceful snore",
      cured: "she woke {owner} up",
      remedied: "she tickled {owner} awake with the feather",
    }
    :stuck_fast => Setback {
      arises: "a blob of resin stuck {tool} to her hand",
      cause: "something tacky had got onto {tool}",
      effect: "she opened her hand, and {tool} stayed where it was",
      cured: "she got herself unstuck from {tool}",
      remedied: "she softened the resin with a drop from the oil can",
    }
    :moping => Setback {
      arises: "she found {owner} too gloomy to notice her",
      cause: "{owner} had begun to think that {tool} was gone forever",
      effect: "{owner} sat and sighed, and would not look up",
      cured: "she cheered {owner} up",
      remedied: "she played the fiddle until {owner} had to smile",
    }
  }
}
