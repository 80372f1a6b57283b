// The words for the snags.
import ../dice { Dice }
import ../snags { Snag }
import ./scripts { Script }
import ./setbacks { Setback }

pub fn script(snag: Snag, dice: Dice) -> Script { words(snag).script(snag.remedy, dice) }

fn words(snag: Snag) -> Setback {
  match snag {
    :stone_in_boot => Setback {
      arises: "a stone got into her boot",
      cause: "something rattled down inside her boot",
      effect: "a stone settled just under her heel",
      cured: "she got the stone out of her boot",
      remedied: "she fished the stone out of her boot with the spoon",
    }
    :broken_lace => Setback {
      arises: "one of her bootlaces snapped",
      cause: "she trod on her own bootlace",
      effect: "the lace snapped, and her boot gaped like a fish",
      cured: "she found a way to keep her boot on",
      remedied: "she laced up her boot with the string",
    }
    :torn_hem => Setback {
      arises: "her hem came down and tripped her",
      cause: "a stitch gave way in her hem",
      effect: "a yard of hem came down and wound around her ankle",
      cured: "she put her hem to rights",
      remedied: "she tacked up her hem with the needle",
    }
    :loose_heel => Setback {
      arises: "the heel of her boot worked loose",
      cause: "a nail squeaked in her boot",
      effect: "her boot heel swung around to face the front",
      cured: "she fixed her boot heel",
      remedied: "she knocked her boot heel tight with the hammer",
    }
    :blister => Setback {
      arises: "a blister began to trouble her",
      cause: "her stocking wrinkled up inside her boot",
      effect: "the wrinkle raised a blister as big as a pea",
      cured: "she doctored her blister",
      remedied: "she padded her blister with the dock leaf",
    }
    :hiccups => Setback {
      arises: "she got the hiccups",
      cause: "she drew breath too quickly",
      effect: "she opened her mouth, and all that came out was a hiccup",
      cured: "she got rid of her hiccups",
      remedied: "she drowned her hiccups in nine sips from the flask",
    }
    :runny_nose => Setback {
      arises: "her nose began to run",
      cause: "something tickled, high up in her nose",
      effect: "she sniffed, and had to sniff again",
      cured: "she made her nose fit for company",
      remedied: "she blew her nose on the rag",
    }
    :blush => Setback {
      arises: "she blushed too hard to speak",
      cause: "she thought how silly she might sound",
      effect: "a blush climbed from her collar to her hair",
      cured: "she got her face back to its usual color",
      remedied: "she cooled her cheeks with the fan",
    }
    :lost_voice => Setback {
      arises: "her voice dried up",
      cause: "her throat began to prickle",
      effect: "she tried a word, and it came out as a croak",
      cured: "she got her voice back",
      remedied: "she soothed her throat with a lick from the honey pot",
    }
    :lost_nerve => Setback {
      arises: "her nerve failed her",
      cause: "she remembered how large the world was, and how small she was in it",
      effect: "her heart sank into her boots",
      cured: "she plucked up her courage",
      remedied: "she scraped a jig on the fiddle until she felt brave",
    }
    :splinter => Setback {
      arises: "she ran a splinter into her finger",
      cause: "something pricked her finger",
      effect: "she found a splinter there, gone in too far for teeth",
      cured: "she got the splinter out",
      remedied: "she drew the splinter with the tweezers",
    }
    :numb_fingers => Setback {
      arises: "her fingers went numb",
      cause: "a chill crept up her sleeves",
      effect: "her fingers turned as stiff as clothes pegs",
      cured: "she brought her fingers back to life",
      remedied: "she warmed her fingers in the muff",
    }
    :flapping_cuff => Setback {
      arises: "the button flew off her cuff",
      cause: "a thread gave way at her wrist",
      effect: "her cuff button shot off for good, and the cuff flopped over her hand",
      cured: "she stopped her cuff from flapping",
      remedied: "she did up her cuff with the new button",
    }
    :trailing_shawl => Setback {
      arises: "her shawl came adrift and got in her way",
      cause: "one end of her shawl slipped off her shoulder",
      effect: "her shawl slid down, and tangled in her elbows",
      cured: "she got her shawl under control",
      remedied: "she fastened her shawl with the pin",
    }
    :skinned_knuckle => Setback {
      arises: "she skinned a knuckle",
      cause: "her hand slipped",
      effect: "her knuckle came up as red as a radish",
      cured: "she tended her knuckle",
      remedied: "she dabbed her knuckle with the salve",
    }
    :hair_in_eyes => Setback {
      arises: "her hair fell over her eyes",
      cause: "her plait began to come undone",
      effect: "down came her hair like a curtain",
      cured: "she got her hair out of her eyes",
      remedied: "she combed back her hair, and plaited it tight",
    }
    :speck_in_eye => Setback {
      arises: "a speck flew into her eye",
      cause: "a speck came drifting by, with all the world to choose from",
      effect: "the speck chose her left eye",
      cured: "she got the speck out of her eye",
      remedied: "she flicked the speck from her eye with the feather",
    }
    :drowsiness => Setback {
      arises: "she came over sleepy",
      cause: "a yawn crept up on her",
      effect: "her eyelids grew as heavy as two sacks of meal",
      cured: "she woke herself up",
      remedied: "she chewed the mint until she was wide awake",
    }
    :shadow => Setback {
      arises: "a shadow fell just where she wanted to look",
      cause: "something came between her and the light",
      effect: "she peered into the shadow, and could make out nothing",
      cured: "she got some light on the matter",
      remedied: "she chased off the shadow with the lantern",
    }
    :cobweb => Setback {
      arises: "a cobweb drifted across her face",
      cause: "something soft touched her nose",
      effect: "an old cobweb wrapped itself around her head",
      cured: "she got free of the cobweb",
      remedied: "she swept the cobweb off her face with the brush",
    }
  }
}
