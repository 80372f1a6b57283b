// `print short` leaves out the repeats. abridge.tests checks its choices in much larger tales.
// A test begins with the sentences that it's about, and then has all that the program prints.
import server/scenarios
import ./running { last_reply, replies }

with scenarios

// How many times a sentence is told by `print`, and by `print short`.
data Told { full: Int, short: Int }

fn told(words: Str, opened: [Text], seed: Int = 1) -> Told {
  Told {
    full: last_reply(opened + ["print"], seed).join(" ").count(words),
    short: last_reply(opened + ["print short"], seed).join(" ").count(words),
  }
}

fn paragraph_breaks(opened: [Text], command: Str, seed: Int) -> Int {
  last_reply(opened + [command], seed).count(line => line == "")
}

test "print short takes any case and spacing, and no other word" {
  expect replies(["print short", "0", "  PRINT   Short ", "print long", "print short 2"]) == """
    The miller's daughter got the crown.

    0  The miller's daughter got the crown.
      1  The wizard had stolen the crown, so the miller's daughter tracked him to
         his lair.
      2  She proved sharper than the wizard, and left his tower with the crown.
      3  She carried the crown to the city by way of the Grey River, and was made
         queen.

    The wizard had stolen the crown, so the miller's daughter tracked him to his
    lair. She proved sharper than the wizard, and left his tower with the crown.
    She carried the crown to the city by way of the Grey River, and was made
    queen.

    That isn't a command. Type "help" for the list.

    That isn't a command. Type "help" for the list.


    """
}

test "print short leaves out a repeat, starts afresh, and leaves print alone" {
  opened: List<Text> = ["1.1.3.3", "1.2.3.2"]
  expect told("She squared her shoulders.", opened) == Told { full: 2, short: 1 }
  expect last_reply(opened + ["print short", "print short"]) == last_reply(opened + ["print short"])
  expect last_reply(opened + ["print short", "print"]) == last_reply(opened + ["print"])

  expect replies(opened + ["print short", "print", "print short"]) == """
    1.1.3.3  Her road brought her to the edge of the Thornwood.
      1.1.3.3.1  She squared her shoulders.
      1.1.3.3.2  After that, her road brought her to the edge of the Thornwood.
      1.1.3.3.3  She nodded to herself.

    1.2.3.2  She kept on until she saw daylight between the trunks.
      1.2.3.2.1  She squared her shoulders.
      1.2.3.2.2  Then she kept on until she saw daylight between the trunks.
      1.2.3.2.3  She tucked a curl behind her ear.

    The old king promised his throne to whoever fetched the crown back from the
    wizard, but the miller's daughter could not be spared while the mill wheel was
    jammed. She got the mill wheel turning. She tied a loaf and an onion in a
    cloth. She kissed her father on his floury cheek. She squared her shoulders.
    After that, her road brought her to the edge of the Thornwood. She nodded to
    herself.

    A hedge of thorns had grown clean across the path. She opened a way through
    the thorns. She followed the path in under the oaks. Then she kept on until
    she saw daylight between the trunks. She tucked a curl behind her ear. Her
    road tilted up, and brought her to the High Pass. She dug her way over the
    High Pass, and came to the foot of the wizard's tower. She proved sharper than
    the wizard, and left his tower with the crown.

    She carried the crown to the city by way of the Grey River, and was made
    queen.

    The old king promised his throne to whoever fetched the crown back from the
    wizard, but the miller's daughter could not be spared while the mill wheel was
    jammed. She got the mill wheel turning. She tied a loaf and an onion in a
    cloth. She kissed her father on his floury cheek. She squared her shoulders.
    After that, her road brought her to the edge of the Thornwood. She nodded to
    herself.

    A hedge of thorns had grown clean across the path. She opened a way through
    the thorns. She followed the path in under the oaks. She squared her
    shoulders. Then she kept on until she saw daylight between the trunks. She
    tucked a curl behind her ear. Her road tilted up, and brought her to the High
    Pass. She dug her way over the High Pass, and came to the foot of the wizard's
    tower. She proved sharper than the wizard, and left his tower with the crown.

    She carried the crown to the city by way of the Grey River, and was made
    queen.

    The old king promised his throne to whoever fetched the crown back from the
    wizard, but the miller's daughter could not be spared while the mill wheel was
    jammed. She got the mill wheel turning. She tied a loaf and an onion in a
    cloth. She kissed her father on his floury cheek. She squared her shoulders.
    After that, her road brought her to the edge of the Thornwood. She nodded to
    herself.

    A hedge of thorns had grown clean across the path. She opened a way through
    the thorns. She followed the path in under the oaks. Then she kept on until
    she saw daylight between the trunks. She tucked a curl behind her ear. Her
    road tilted up, and brought her to the High Pass. She dug her way over the
    High Pass, and came to the foot of the wizard's tower. She proved sharper than
    the wizard, and left his tower with the crown.

    She carried the crown to the city by way of the Grey River, and was made
    queen.


    """
}

// She squares her shoulders in 1.1.3.3.1, 1.2.3.2.1 and 2.3.3.2.1. The first of those that still
// shows is the one that's told.
test "a sentence that's folded away or opened hasn't been told" {
  opened: List<Text> = ["1.1.3.3", "1.2.3.2", "2.3.3.2", "fold 1.1.3.3"]
  expect told("She squared her shoulders.", opened) == Told { full: 2, short: 1 }
  expect told("She squared her shoulders.", opened + ["1.2.3.2.1"]) == Told { full: 1, short: 1 }

  expect replies(opened + ["print short", "1.2.3.2.1", "print short"]) == """
    1.1.3.3  Her road brought her to the edge of the Thornwood.
      1.1.3.3.1  She squared her shoulders.
      1.1.3.3.2  After that, her road brought her to the edge of the Thornwood.
      1.1.3.3.3  She nodded to herself.

    1.2.3.2  She kept on until she saw daylight between the trunks.
      1.2.3.2.1  She squared her shoulders.
      1.2.3.2.2  Then she kept on until she saw daylight between the trunks.
      1.2.3.2.3  She tucked a curl behind her ear.

    2.3.3.2  She swung a leg over the banister, shot out of the tower door, and
             landed on her feet.
      2.3.3.2.1  She squared her shoulders.
      2.3.3.2.2  A moment later she swung a leg over the banister, shot out of the
                 tower door, and landed on her feet.
      2.3.3.2.3  She saved that up, to tell by the fire some day.

    1.1.3.3  Her road brought her to the edge of the Thornwood.

    The old king promised his throne to whoever fetched the crown back from the
    wizard, but the miller's daughter could not be spared while the mill wheel was
    jammed. She got the mill wheel turning. She tied a loaf and an onion in a
    cloth. She kissed her father on his floury cheek. Her road brought her to the
    edge of the Thornwood.

    A hedge of thorns had grown clean across the path. She opened a way through
    the thorns. She followed the path in under the oaks. She squared her
    shoulders. Then she kept on until she saw daylight between the trunks. She
    tucked a curl behind her ear. Her road tilted up, and brought her to the High
    Pass. She dug her way over the High Pass, and came to the foot of the wizard's
    tower.

    She got into the tower, though it had no door, and went on to the wizard's
    study. She turned the wizard's own spell on him, and took the crown. The
    wizard's broom sprang up to guard the stair. She put a stop to the broom. She
    bundled the crown into her apron. A moment later she swung a leg over the
    banister, shot out of the tower door, and landed on her feet. She saved that
    up, to tell by the fire some day. Her road ran down at last to the Grey River.

    She carried the crown to the city by way of the Grey River, and was made
    queen.

    1.2.3.2.1  She squared her shoulders.
      1.2.3.2.1.1  She rolled one shoulder back.
      1.2.3.2.1.2  She rolled the other shoulder back to match.
      1.2.3.2.1.3  She stuck out her chin.

    The old king promised his throne to whoever fetched the crown back from the
    wizard, but the miller's daughter could not be spared while the mill wheel was
    jammed. She got the mill wheel turning. She tied a loaf and an onion in a
    cloth. She kissed her father on his floury cheek. Her road brought her to the
    edge of the Thornwood.

    A hedge of thorns had grown clean across the path. She opened a way through
    the thorns. She followed the path in under the oaks. She rolled one shoulder
    back. She rolled the other shoulder back to match. She stuck out her chin.
    Then she kept on until she saw daylight between the trunks. She tucked a curl
    behind her ear. Her road tilted up, and brought her to the High Pass.

    She dug her way over the High Pass, and came to the foot of the wizard's
    tower. She got into the tower, though it had no door, and went on to the
    wizard's study. She turned the wizard's own spell on him, and took the crown.

    The wizard's broom sprang up to guard the stair. She put a stop to the broom.
    She bundled the crown into her apron. She squared her shoulders. A moment
    later she swung a leg over the banister, shot out of the tower door, and
    landed on her feet. She saved that up, to tell by the fire some day. Her road
    ran down at last to the Grey River. She carried the crown to the city by way
    of the Grey River, and was made queen.


    """
}

test "a sentence with an opener is no repeat of one without" {
  opened: List<Text> = ["1.1.3.3.1.3", "1.2.3.2.1"]
  expect told("Then she stuck out her chin.", opened) == Told { full: 1, short: 1 }
  expect told("She stuck out her chin.", opened) == Told { full: 1, short: 1 }
  expect told("She rolled one shoulder back.", opened) == Told { full: 2, short: 1 }

  expect replies(opened + ["print short"]) == """
    1.1.3.3.1.3  She stuck out her chin.
      1.1.3.3.1.3.1  As luck would have it, her hem came down and tripped her.
      1.1.3.3.1.3.2  She put her hem to rights.
      1.1.3.3.1.3.3  Then she stuck out her chin.

    1.2.3.2.1  She squared her shoulders.
      1.2.3.2.1.1  She rolled one shoulder back.
      1.2.3.2.1.2  She rolled the other shoulder back to match.
      1.2.3.2.1.3  She stuck out her chin.

    The old king promised his throne to whoever fetched the crown back from the
    wizard, but the miller's daughter could not be spared while the mill wheel was
    jammed. She got the mill wheel turning. She tied a loaf and an onion in a
    cloth. She kissed her father on his floury cheek.

    She rolled one shoulder back. She rolled the other shoulder back to match. As
    luck would have it, her hem came down and tripped her. She put her hem to
    rights. Then she stuck out her chin. After that, her road brought her to the
    edge of the Thornwood. She nodded to herself.

    A hedge of thorns had grown clean across the path. She opened a way through
    the thorns. She followed the path in under the oaks. She stuck out her chin.
    Then she kept on until she saw daylight between the trunks. She tucked a curl
    behind her ear. Her road tilted up, and brought her to the High Pass.

    She dug her way over the High Pass, and came to the foot of the wizard's
    tower. She proved sharper than the wizard, and left his tower with the crown.
    She carried the crown to the city by way of the Grey River, and was made
    queen.


    """
}

test "print short keeps print's paragraphs, and the last opened passage" {
  opened: List<Text> = ["2.1.3.2", "3.1.3.3", "1.3.3.3"]
  expect told("She squared her shoulders.", opened, seed: 2) == Told { full: 3, short: 1 }
  expect paragraph_breaks(opened, "print short", 2) == paragraph_breaks(opened, "print", 2)
  expect last_reply(opened + ["print short", ".1"], 2) == last_reply(["1.3.3.3.1"], 2)

  expect replies(opened + ["print short", ".1"], "--seed 2") == """
    2.1.3.2  She waded through the giant's doormat.
      2.1.3.2.1  She squared her shoulders.
      2.1.3.2.2  Then she waded through the giant's doormat.
      2.1.3.2.3  She tucked a curl behind her ear.

    3.1.3.3  She came over the last hill, and down to the city gate.
      3.1.3.3.1  She squared her shoulders.
      3.1.3.3.2  Presently she came over the last hill, and down to the city gate.
      3.1.3.3.3  She tucked a curl behind her ear.

    1.3.3.3  She came to a cliff with hinges, which was the giant's door.
      1.3.3.3.1  She squared her shoulders.
      1.3.3.3.2  After that, she came to a cliff with hinges, which was the
                 giant's door.
      1.3.3.3.3  She nodded to herself.

    The miller's daughter got leave to go after the giant and the stolen crown,
    and came to Gallows Moor. She got past the black hound of Gallows Moor, and
    went on to the Grey River. A flood had knocked every plank off the bridge. She
    mended the bridge. She stepped out onto the bridge. She crossed to the far
    bank, and every peg held. She squared her shoulders. After that, she came to a
    cliff with hinges, which was the giant's door. She nodded to herself.

    The giant's latch was thirty feet above her head. She got the giant's door
    unlatched. She scrambled up the giant's doorsill. Then she waded through the
    giant's doormat. She tucked a curl behind her ear. She stood in the giant's
    hall, no taller than his boot. She sent the giant to sleep, and took the crown
    off his thumb. She escaped past the giant's cat with the crown, and went on to
    the Whispering Marsh.

    A fog came down, so thick that she could not tell path from pool. She got rid
    of the fog. She hopped from tussock to tussock. She paid no heed to the reeds,
    which whispered that she should turn back. Presently she came over the last
    hill, and down to the city gate. She roused the city to let her in, and
    pressed on to the throne room. She proved that the crown was the true one, and
    was crowned with it.

    1.3.3.3.1  She squared her shoulders.
      1.3.3.3.1.1  She rolled one shoulder back.
      1.3.3.3.1.2  She rolled the other shoulder back to match.
      1.3.3.3.1.3  She stuck out her chin.


    """
}

// The hoist swings loose twice, and both errands are in the very same words.
test "print short leaves out an errand that's all repeats" {
  opened: List<Text> = ["1.1.3.1.3.2", "1.1.3.2.2"]
  expect told("Just then the hook of the sack hoist swung loose.", opened)
    == Told { full: 2, short: 1 }
  expect told("She tied back the hoist's hook with the string.", opened)
    == Told { full: 2, short: 1 }

  expect replies(opened + ["print short"]) == """
    1.1.3.1.3.2  She made the hoist safe.
      1.1.3.1.3.2.1  She found a bit of string behind a flour sack.
      1.1.3.1.3.2.2  She tied back the hoist's hook with the string.
      1.1.3.1.3.2.3  She made sure that the bit of string would stay put, and left
                     it there.

    1.1.3.2.2  She made the hoist safe.
      1.1.3.2.2.1  She found a bit of string behind a flour sack.
      1.1.3.2.2.2  She tied back the hoist's hook with the string.
      1.1.3.2.2.3  She made sure that the bit of string would stay put, and left
                   it there.

    The old king promised his throne to whoever fetched the crown back from the
    wizard, but the miller's daughter could not be spared while the mill wheel was
    jammed. She got the mill wheel turning. As luck would have it, a flour sack
    split down its seam. She saved the sack of flour. Just then the hook of the
    sack hoist swung loose. She found a bit of string behind a flour sack. She
    tied back the hoist's hook with the string. She made sure that the bit of
    string would stay put, and left it there. At last she tied a loaf and an onion
    in a cloth.

    A moment later she kissed her father on his floury cheek. Her road brought her
    to the edge of the Thornwood. She cut her way through the Thornwood, and
    pressed on to the High Pass. She dug her way over the High Pass, and came to
    the foot of the wizard's tower. She proved sharper than the wizard, and left
    his tower with the crown.

    She carried the crown to the city by way of the Grey River, and was made
    queen.


    """
}

// Only the lending and the return of the brush are new in the second errand.
test "print short tells all of an errand whose loan is in new words" {
  opened: List<Text> = ["2.2.1.2.2", "3.3.3.3.3.2"]
  expect told("At that moment a cobweb drifted across her face.", opened)
    == Told { full: 2, short: 2 }
  expect told("She swept the cobweb off her face with the brush.", opened)
    == Told { full: 2, short: 2 }

  expect replies(opened + ["print short"]) == """
    2.2.1.2.2  She got free of the cobweb.
      2.2.1.2.2.1  She persuaded the squirrel to trust her with a brush.
      2.2.1.2.2.2  She swept the cobweb off her face with the brush.
      2.2.1.2.2.3  She returned the brush, and the squirrel wished her luck.

    3.3.3.3.3.2  She got free of the cobweb.
      3.3.3.3.3.2.1  She got the loan of a brush from the squirrel.
      3.3.3.3.3.2.2  She swept the cobweb off her face with the brush.
      3.3.3.3.3.2.3  She gave the brush back to the squirrel.

    The wizard had stolen the crown, so the miller's daughter tracked him to his
    lair. She got into the tower, though it had no door, and went on to the
    wizard's study. She saw the crown on the top shelf, and the wizard reading
    underneath. At that moment a cobweb drifted across her face. She persuaded the
    squirrel to trust her with a brush. She swept the cobweb off her face with the
    brush. She returned the brush, and the squirrel wished her luck. A moment
    later a bluebottle flew too near, and the wizard turned it into a frog without
    looking up. She noticed how many frogs there were, and that some were wearing
    helmets.

    She made a frog of the wizard. She lifted the crown down from the wizard's
    shelf. She escaped past the wizard's broom with the crown, and pressed on to
    the Grey River.

    She got across the Grey River, though the bridge was down, and came to the
    city gate. She roused the city to let her in, and went on to the throne room.
    The chancellor, who had hoped to be king himself, swore that the crown was
    brass. She showed the whole court that the crown was gold.

    She knelt to the old king, and got up leaving two floury marks on the carpet.
    The old king said that a promise was a promise. Of all things, she came over
    sleepy. She woke herself up. At that moment a cobweb drifted across her face.
    She got the loan of a brush from the squirrel. She swept the cobweb off her
    face with the brush. She gave the brush back to the squirrel. After that, the
    crown came down on her head, and the miller's daughter was queen.


    """
}

// Only where she finds the mint is new in the second errand.
test "print short tells why she wanted a trifle, and how she used it" {
  opened: List<Text> = ["1.3.1.1.1.3.2", "3.3.3.3.2"]
  expect told("Of all things, she came over sleepy.", opened) == Told { full: 2, short: 2 }
  expect told("She chewed the mint until she was wide awake.", opened) == Told { full: 2, short: 2 }
  expect told("She threw away what was left of the sprig of mint.", opened)
    == Told { full: 2, short: 2 }

  expect replies(opened + ["print short"]) == """
    1.3.1.1.1.3.2  She woke herself up.
      1.3.1.1.1.3.2.1  She found a sprig of mint in a crack in the ice.
      1.3.1.1.1.3.2.2  She chewed the mint until she was wide awake.
      1.3.1.1.1.3.2.3  She threw away what was left of the sprig of mint.

    3.3.3.3.2  She woke herself up.
      3.3.3.3.2.1  She found a sprig of mint behind a tapestry.
      3.3.3.3.2.2  She chewed the mint until she was wide awake.
      3.3.3.3.2.3  She threw away what was left of the sprig of mint.

    The miller's daughter got leave to go after the wizard and the stolen crown,
    and so reached the Thornwood. She cut her way through the Thornwood, and
    pressed on to the High Pass. The wind went off with the best of the mountain
    air. She got only half a lungful from each breath. Of all things, she came
    over sleepy. She found a sprig of mint in a crack in the ice. She chewed the
    mint until she was wide awake. She threw away what was left of the sprig of
    mint. Then she thought of a word that the miller had not taught her, and
    wished for a fan.

    She got her wind back. After that, something grumbled, high up on the
    mountain. Half a winter's snow came down across the road. She tried to climb
    over the snow, sank to the armpits, and floundered out again. She cleared a
    road through the snow. She went up and over the High Pass, and came to the
    foot of the wizard's tower. She proved sharper than the wizard, and left his
    tower with the crown.

    She got across the Grey River, though the bridge was down, and came to the
    city gate. She roused the city to let her in, and went on to the throne room.
    The chancellor, who had hoped to be king himself, swore that the crown was
    brass. She showed the whole court that the crown was gold.

    She knelt to the old king, and got up leaving two floury marks on the carpet.
    The old king said that a promise was a promise. Of all things, she came over
    sleepy. She found a sprig of mint behind a tapestry. She chewed the mint until
    she was wide awake. She threw away what was left of the sprig of mint.
    Presently the crown came down on her head, and the miller's daughter was
    queen.


    """
}

// The second time that her heel works loose, all that's new is the woodpecker's price.
test "print short tells the errand around a smaller one that's new" {
  opened: List<Text> = ["1.2.3.3.2.1", "1.3.3.1.3.2.1"]
  expect told("At that moment the heel of her boot worked loose.", opened)
    == Told { full: 2, short: 2 }
  expect told("She knocked her boot heel tight with the hammer.", opened)
    == Told { full: 2, short: 2 }

  expect replies(opened + ["print short"]) == """
    1.2.3.3.2.1  She persuaded the woodpecker to trust her with a hammer.
      1.2.3.3.2.1.1  She needed a hammer, and the woodpecker, who had one, needed
                     a hazelnut to stop up a drafty hole.
      1.2.3.3.2.1.2  She found the woodpecker a hazelnut.
      1.2.3.3.2.1.3  The woodpecker handed over the hammer.

    1.3.3.1.3.2.1  She persuaded the woodpecker to trust her with a hammer.
      1.3.3.1.3.2.1.1  She needed a hammer, and the woodpecker, who had one,
                       needed a blue bead to stop up a drafty hole.
      1.3.3.1.3.2.1.2  She found the woodpecker a blue bead.
      1.3.3.1.3.2.1.3  The woodpecker handed over the hammer.

    The miller's daughter got leave to go after the wizard and the stolen crown,
    and so reached the Thornwood. A hedge of thorns had grown clean across the
    path. She opened a way through the thorns.

    She followed the path in under the oaks. She kept on until she saw daylight
    between the trunks. At that moment the heel of her boot worked loose. She
    needed a hammer, and the woodpecker, who had one, needed a hazelnut to stop up
    a drafty hole. She found the woodpecker a hazelnut. The woodpecker handed over
    the hammer. She knocked her boot heel tight with the hammer. She returned the
    hammer, and the woodpecker wished her luck. A moment later her road tilted up,
    and brought her to the High Pass.

    A snowslide had stopped up the pass from wall to wall. She cleared a road
    through the snow. Of all things, an echo got hold of her footsteps, and would
    not stop. She hushed the echo.

    At that moment the heel of her boot worked loose. She needed a hammer, and the
    woodpecker, who had one, needed a blue bead to stop up a drafty hole. She
    found the woodpecker a blue bead. The woodpecker handed over the hammer. She
    knocked her boot heel tight with the hammer. She returned the hammer, and the
    woodpecker wished her luck. A moment later she climbed until the eagles were
    below her. She added a stone to the cairn at the top. She came to the wizard's
    tower, which leaned over to look at her.

    She proved sharper than the wizard, and left his tower with the crown. She
    carried the crown to the city by way of the Grey River, and was made queen.


    """
}

// She loses her voice twice. The first part only hints at that, so the second has to stay with it.
// The third goes like any other repeat.
test "print short tells the second part of a trouble that strikes in its first" {
  opened: List<Text> = [
    "1.1.1.2.1.1.3.1.1", "1.1.1.2.1.1.3.1.2", "1.3.3.3.3.3.3.1", "1.3.3.3.3.3.3.2",
  ]
  expect told("Her throat began to prickle.", opened) == Told { full: 2, short: 2 }
  expect told("She tried a word, and it came out as a croak.", opened) == Told { full: 2, short: 2 }
  expect told("She knew that there would be no getting on without a honey pot.", opened)
    == Told { full: 2, short: 1 }

  expect replies(opened + ["print short"]) == """
    1.1.1.2.1.1.3.1.1  Just then her voice dried up.
      1.1.1.2.1.1.3.1.1.1  Her throat began to prickle.
      1.1.1.2.1.1.3.1.1.2  She tried a word, and it came out as a croak.
      1.1.1.2.1.1.3.1.1.3  She knew that there would be no getting on without a
                           honey pot.

    1.1.1.2.1.1.3.1.2  She got her voice back.
      1.1.1.2.1.1.3.1.2.1  She made signs to the bumblebee until she was lent a
                           honey pot.
      1.1.1.2.1.1.3.1.2.2  She soothed her throat with a lick from the honey pot.
      1.1.1.2.1.1.3.1.2.3  The bumblebee had the honey pot back, as good as ever.

    1.3.3.3.3.3.3.1  Just then her voice dried up.
      1.3.3.3.3.3.3.1.1  Her throat began to prickle.
      1.3.3.3.3.3.3.1.2  She tried a word, and it came out as a croak.
      1.3.3.3.3.3.3.1.3  She knew that there would be no getting on without a
                         honey pot.

    1.3.3.3.3.3.3.2  She got her voice back.
      1.3.3.3.3.3.3.2.1  She pulled such a pitiful face that the bumblebee trusted
                         her with a honey pot.
      1.3.3.3.3.3.3.2.2  She soothed her throat with a lick from the honey pot.
      1.3.3.3.3.3.3.2.3  She returned the honey pot, and the bumblebee wished her
                         luck.

    The miller's daughter heard a herald cry that the wizard had stolen the crown,
    and that whoever fetched it back should have the throne. She counted to three.
    Then something came between her and the light.

    Her throat began to prickle. She tried a word, and it came out as a croak. She
    knew that there would be no getting on without a honey pot. She made signs to
    the bumblebee until she was lent a honey pot. She soothed her throat with a
    lick from the honey pot. The bumblebee had the honey pot back, as good as
    ever. A moment later she thought what a story all this would make. She tried a
    line of the story over in her head. She put the line away where she kept such
    things.

    She peered into the shadow, and could make out nothing. She tried to take no
    notice, but what she needed was a lantern. She got some light on the matter.
    Then she told her father that she thought she might try. The miller said that
    she could go when the jammed mill wheel turned, and not before. She got the
    mill wheel turning. She said goodbye to her father, and came to the Thornwood.
    She cut her way through the Thornwood, and pressed on to the High Pass.

    A snowslide had stopped up the pass from wall to wall. She cleared a road
    through the snow. She climbed until the eagles were below her. She added a
    stone to the cairn at the top.

    She gathered up her skirts. Then she came to the wizard's tower, which leaned
    over to look at her. She wondered what her grandmother would have said. Her
    grandmother would have said that a sack is filled a grain at a time.

    As luck would have it, a stone got into her boot. She got the stone out of her
    boot. Her throat began to prickle. She tried a word, and it came out as a
    croak. She pulled such a pitiful face that the bumblebee trusted her with a
    honey pot. She soothed her throat with a lick from the honey pot. She returned
    the honey pot, and the bumblebee wished her luck. A moment later she supposed
    that there was something in that.

    She proved sharper than the wizard, and left his tower with the crown. She
    carried the crown to the city by way of the Grey River, and was made queen.


    """
}
