// The words for gestures. Any of them may be told in any place. An errand may come between two
// beats, so the first two have to leave her hands and feet free.
import ../gestures { Gesture }
import ./wording { Wording }

pub fn wording(gesture: Gesture) -> Wording {
  match gesture {
    :gather_skirts => Wording(
      "she gathered up her skirts",
      "her skirts flapped about her shins",
      "she shook a little flour out of the hem",
      "she lifted the hem clear of her boots",
    )
    :mind_feet => Wording(
      "she looked where she was putting her feet",
      "she glanced down at her boots",
      "she picked a good firm spot for her left foot",
      "she picked a better one for her right",
    )
    :square_up => Wording(
      "she squared her shoulders",
      "she rolled one shoulder back",
      "she rolled the other shoulder back to match",
      "she stuck out her chin",
    )
    :stamp_boots => Wording(
      "she stamped her feet well down into her boots",
      "she stamped her left foot",
      "she stamped her right foot",
      "she wriggled her toes, all ten of them",
    )
    :clear_throat => Wording(
      "she cleared her throat",
      "she swallowed",
      "she gave her chest a thump with her fist",
      "she gave a small, polite cough",
    )
    :choose_words => Wording(
      "she chose her words",
      "she thought of a grand way to put it",
      "she thought of a plain way to put it",
      "she decided that plain was best",
    )
    :mind_manners => Wording(
      "she remembered her manners",
      "she seemed to feel her grandmother's eye on her",
      "she tried to recall which foot went behind the other",
      "she bobbed a curtsy",
    )
    :smooth_collar => Wording(
      "she smoothed her collar",
      "she noticed a crease in her collar",
      "she chased the crease down to the corner",
      "she gave the corner a tug",
    )
    :flex_fingers => Wording(
      "she flexed her fingers",
      "she clenched her fist, and unclenched it",
      "she waggled her fingers, one after another",
      "her little finger cracked",
    )
    :wipe_palms => Wording(
      "she wiped her palms on her skirt",
      "she found that her palms were damp",
      "she hunted out the cleanest part of her skirt",
      "she rubbed one palm dry, and then the other",
    )
    :plant_feet => Wording(
      "she planted her feet",
      "she tried her footing with one heel",
      "she thought how she would stand to lift a sack",
      "she set her feet apart, and let her weight settle",
    )
    :recall_father => Wording(
      "she thought how her father would go about it",
      "she pictured the miller, white to the eyebrows",
      "she remembered how slowly his big hands moved",
      "she made up her mind not to hurry",
    )
    :hold_still => Wording(
      "she held quite still",
      "she gave her feet a shuffle, to get it over with",
      "she allowed her fingers a short fidget",
      "she grew so still that a fly took her for a post",
    )
    :listen => Wording(
      "she listened",
      "she tipped her head to one side",
      "she heard her own heart going like the mill clapper",
      "she listened past her heart, to everything else",
    )
    :look_about => Wording(
      "she looked about her",
      "she looked to the left",
      "she looked to the right",
      "she looked up, which most people forget to do",
    )
    :count_to_three => Wording(
      "she counted to three",
      "she counted one",
      "she counted two",
      "she counted two and a half, and then three",
    )
    :breathe_out => Wording(
      "she let out her breath",
      "she felt a sigh coming on",
      "she decided that she had earned a sigh",
      "she puffed out her cheeks and blew, just enough to stir her fringe",
    )
    :nod => Wording(
      "she nodded to herself",
      "she wondered if that was how things stood",
      "she thought, on the whole, that it was",
      "her chin went down, and came up again",
    )
    :tuck_hair => Wording(
      "she tucked a curl behind her ear",
      "a curl tickled her cheek",
      "she wound the curl around one finger, and it sprang off",
      "she put the curl behind her ear, where it stayed for once",
    )
    :store_up => Wording(
      "she saved that up, to tell by the fire some day",
      "she thought what a story all this would make",
      "she tried a line of the story over in her head",
      "she put the line away where she kept such things",
    )
    :hum => Wording(
      "she hummed a bar of the grinding song",
      "the old grinding song came into her head",
      "she felt about for the first note",
      "she hummed as far as the part that she always forgot",
    )
    :recall_saying => Wording(
      "she thought of one of her grandmother's sayings",
      "she wondered what her grandmother would have said",
      "her grandmother would have said that a sack is filled a grain at a time",
      "she supposed that there was something in that",
    )
    :wish_for_luck => Wording(
      "she crossed her fingers for luck",
      "she thought that a little luck would do no harm",
      "she tried to remember which hand was the lucky one",
      "she crossed her fingers, just long enough for the luck to take",
    )
  }
}
