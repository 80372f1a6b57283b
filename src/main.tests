// These tests run the real main on a simulated machine.
import server/scenarios { CommandResult, run_command }

const greeting = """
  0  The miller's daughter got the crown.

  Type a sentence's number to ask how it happened, or "help" for more.


  """

// What the program prints after its greeting.
fn replies(input: Str, options: Str = "") -> Text {
  result = run_command(options, input: input)
  expect result.exit_code == 0 and result.stderr == ""
  result.stdout.strip_prefix(greeting) else panic("there was no greeting")
}

fn with_tool(scene: fn()) { scenarios.run(main, autostart: false, scene) }

test "the whole tale opens into three sentences, and folds back" with scenarios {
  with_tool(() => {
    expect replies("0\nfold\nprint\n") == """
      0  The miller's daughter got the crown.
        1  The wizard had stolen the crown, so the miller's daughter tracked him to
           his lair.
        2  She proved sharper than the wizard, and left his tower with the crown.
        3  She carried the crown to the city by way of the Grey River, and was made
           queen.

      0  The miller's daughter got the crown.

      The miller's daughter got the crown.


      """
  })
}

test "mistakes are explained, and the session goes on until quit" with scenarios {
  with_tool(() => {
    expect replies("dance\n\n4\nfold 2\nquit\nprint\n") == """
      That isn't a command. Type "help" for the list.

      A sentence's number is 0, or is made of 1s, 2s and 3s, like 2.1.3.

      2 isn't open.


      """
  })
}

table Typed | line: Str {
  open      | "2.1"
  dig       | ".3"
  more      | "more .1"
  fold      | "fold"
  facts     | "facts"
  loans     | "loans"
  list      | "list"
  print     | "print"
  short     | "print short"
  blank     | ""
  mistake   | "4"
  quit      | "q"
}

type Lines = List<Typed> where it.size <= 12

test "the program prints each reply of a session, with either kind of line ending" (
  seed: i32,
  lines: Lines,
  has_returns: Bool,
) with scenarios {
  var session = Session.new(seed), expected = ""
  for typed in lines {
    reply = session.reply(typed.line) else break
    if typed != :blank { expected.add("{reply.join("\n")}\n\n") }
  }

  input = lines.map(typed => typed.line).join(if has_returns { "\r\n" } else { "\n" })
  with_tool(() => { expect replies(input, "--seed {seed}") == expected })
}

test "options" with scenarios {
  with_tool(() => {
    expect run_command("--seed -7") == CommandResult { stdout: greeting }
    expect run_command("--seed many").exit_code == 2
    expect run_command("--help").stdout.contains("--seed")
  })
}

test "she tries the river with a toe, and crosses by the bridge" with scenarios {
  with_tool(() => {
    expect replies("3.1\n") == """
      3.1  She got across the Grey River, though the bridge was down, and came to
           the city gate.
        3.1.1  A flood had knocked every plank off the bridge.
        3.1.2  She mended the bridge.
        3.1.3  She crossed the Grey River by the mended bridge, and came to the city
               gate.


      """
    expect replies("3.1.1\nlist\n") == """
      3.1.1  A flood had knocked every plank off the bridge.
        3.1.1.1  She went along the bank, looking for the bridge.
        3.1.1.2  She found two bare beams, and all the planks washed up in the
                 rushes.
        3.1.1.3  She tried the water with a toe, and the river tried to take the
                 rest of her.

      1  The wizard had stolen the crown, so the miller's daughter tracked him to
         his lair.
      2  She proved sharper than the wizard, and left his tower with the crown.
      3.1.1.1  She went along the bank, looking for the bridge.
      3.1.1.2  She found two bare beams, and all the planks washed up in the rushes.
      3.1.1.3  She tried the water with a toe, and the river tried to take the rest
               of her.
      3.1.2  She mended the bridge.
      3.1.3  She crossed the Grey River by the mended bridge, and came to the city
             gate.
      3.2  She roused the city to let her in, and went on to the throne room.
      3.3  She proved that the crown was the true one, and was crowned with it.


      """
  })
}

test "the giant's latch and the dragon's boulder open and fold" with scenarios {
  with_tool(() => {
    expect replies("2.1.2\nfold 2.1\n", "--seed 2") == """
      2.1.2  She got the giant's door unlatched.
        2.1.2.1  She got the loan of a ladder from the thatcher.
        2.1.2.2  She went up the ladder, and heaved the latch open.
        2.1.2.3  She gave the ladder back to the thatcher.

      2.1  She got the better of the giant's latch, and pressed on to the giant's
           hall.


      """
    expect replies("2.1.2\nfold 0\nprint\n", "--seed 17") == """
      2.1.2  She shifted the boulder.
        2.1.2.1  She talked the miner into lending her a crowbar.
        2.1.2.2  She tipped the boulder down the hill with the crowbar.
        2.1.2.3  The miner had the crowbar back, as good as ever.

      0  The miller's daughter got the crown.

      The miller's daughter got the crown.


      """
  })
}

test "loans says when there are none, or the passage is hidden, and opens nothing" with scenarios {
  with_tool(() => {
    expect replies("loans\n0\nloans 2.1.2\nloans 2\nloans 4\nlist\n") == """
      No loan shows in 0.

      0  The miller's daughter got the crown.
        1  The wizard had stolen the crown, so the miller's daughter tracked him to
           his lair.
        2  She proved sharper than the wizard, and left his tower with the crown.
        3  She carried the crown to the city by way of the Grey River, and was made
           queen.

      2.1.2 is hidden inside 2.

      No loan shows in 2.

      A sentence's number is 0, or is made of 1s, 2s and 3s, like 2.1.3.

      1  The wizard had stolen the crown, so the miller's daughter tracked him to
         his lair.
      2  She proved sharper than the wizard, and left his tower with the crown.
      3  She carried the crown to the city by way of the Grey River, and was made
         queen.


      """
  })
}

test "loans lists the whole tale's, or one passage's" with scenarios {
  with_tool(() => {
    expect replies("3.3.2\n1.1.2\nloans\nloans 3\n") == """
      3.3.2  She showed the whole court that the crown was gold.
        3.3.2.1  She talked the goldsmith into lending her a touchstone.
        3.3.2.2  She tried the crown on the touchstone, and it left a streak of pure
                 gold.
        3.3.2.3  The goldsmith had the touchstone back, as good as ever.

      1.1.2  She got the mill wheel turning.
        1.1.2.1  She persuaded the eel-catcher to trust her with a boathook.
        1.1.2.2  She hauled a drowned branch out of the wheel with the boathook.
        1.1.2.3  She returned the boathook, and the eel-catcher wished her luck.

      1.1.2.1  The eel-catcher's boathook, back in 1.1.2.3.
      3.3.2.1  The goldsmith's touchstone, back in 3.3.2.3.

      3.3.2.1  The goldsmith's touchstone, back in 3.3.2.3.


      """
  })
}

test "loans takes a dotted number, and leaves the last opened passage alone" with scenarios {
  with_tool(() => {
    expect replies("2.1.2\nloans .2\nloans 2.1.3\nfold\nloans\n", "--seed 2") == """
      2.1.2  She got the giant's door unlatched.
        2.1.2.1  She got the loan of a ladder from the thatcher.
        2.1.2.2  She went up the ladder, and heaved the latch open.
        2.1.2.3  She gave the ladder back to the thatcher.

      2.1.2.1  The thatcher's ladder, back in 2.1.2.3.

      No loan shows in 2.1.3.

      2.1.2  She got the giant's door unlatched.

      No loan shows in 0.


      """
  })
}

test "a loan is listed in the sentence where it ends" with scenarios {
  with_tool(() => {
    expect replies("2.3.2\n2.1.2\n2.2.2\nloans 2\nloans 2223\n", "--seed 17") == """
      2.3.2  She put out the fire.
        2.3.2.1  She persuaded the goblin to trust her with a bucket.
        2.3.2.2  She doused the flames with the bucket.
        2.3.2.3  She returned the bucket, and the goblin wished her luck.

      2.1.2  She shifted the boulder.
        2.1.2.1  She talked the miner into lending her a crowbar.
        2.1.2.2  She tipped the boulder down the hill with the crowbar.
        2.1.2.3  The miner had the crowbar back, as good as ever.

      2.2.2  She got the dragon to roll over.
        2.2.2.1  She borrowed a lance from the rusty knight.
        2.2.2.2  She scratched the dragon's itch with the lance, until he rolled
                 over for joy.
        2.2.2.3  She took the lance back to the rusty knight, though she would have
                 liked to keep it.

      2.1.2.1  The miner's crowbar, back in 2.1.2.3.
      2.2.2.1  The rusty knight's lance, back in 2.2.2.3.
      2.3.2.1  The goblin's bucket, back in 2.3.2.3.

      2.2.2.1  The rusty knight's lance, back in 2.2.2.3.


      """
  })
}

test "a loan's beginning moves down as its sentence is opened" with scenarios {
  with_tool(() => {
    expect replies("1.1.2\nloans\n1.1.2.1.2\nloans\nloans 1.1.2.1.2\n") == """
      1.1.2  She got the mill wheel turning.
        1.1.2.1  She persuaded the eel-catcher to trust her with a boathook.
        1.1.2.2  She hauled a drowned branch out of the wheel with the boathook.
        1.1.2.3  She returned the boathook, and the eel-catcher wished her luck.

      1.1.2.1  The eel-catcher's boathook, back in 1.1.2.3.

      1.1.2.1.2  She mended the eel-catcher's net.
        1.1.2.1.2.1  She got the loan of a reel of silk from the spider.
        1.1.2.1.2.2  She darned the hole in the net with the spider's silk.
        1.1.2.1.2.3  She gave the reel of silk back to the spider.

      1.1.2.1.2.1  The spider's reel of silk, back in 1.1.2.1.2.3.
      1.1.2.1.3  The eel-catcher's boathook, back in 1.1.2.3.

      1.1.2.1.2.1  The spider's reel of silk, back in 1.1.2.1.2.3.


      """
  })
}

test "a loan that's still running is listed, and a tool that's lent twice is listed twice"
    with scenarios {
  with_tool(() => {
    expect replies("1.1.2.3.2\nloans .2\n1.3.2.1.2\nloans\n") == """
      1.1.2.3.2  She got the burrs off the boathook.
        1.1.2.3.2.1  She talked the hedgehog into lending her a comb.
        1.1.2.3.2.2  She raked the burrs off the boathook with the comb.
        1.1.2.3.2.3  The hedgehog had the comb back, as good as ever.

      1.1.2.1  The eel-catcher's boathook, back in 1.1.2.3.3.
      1.1.2.3.2.1  The hedgehog's comb, back in 1.1.2.3.2.3.

      1.3.2.1.2  She set the hermit free from his bedpost.
        1.3.2.1.2.1  She borrowed a comb from the hedgehog.
        1.3.2.1.2.2  She combed twenty years of knots out of the hermit's beard.
        1.3.2.1.2.3  She took the comb back to the hedgehog, though she would have
                     liked to keep it.

      1.1.2.1  The eel-catcher's boathook, back in 1.1.2.3.3.
      1.1.2.3.2.1  The hedgehog's comb, back in 1.1.2.3.2.3.
      1.3.2.1.2.1  The hedgehog's comb, back in 1.3.2.1.2.3.
      1.3.2.1.3  The hermit's shovel, back in 1.3.2.3.


      """
  })
}

test "print short takes any case and spacing, and no other word" with scenarios {
  with_tool(() => {
    expect replies("print short\n0\n  PRINT   Short \nprint long\nprint short 2\n") == """
      The miller's daughter got the crown.

      0  The miller's daughter got the crown.
        1  The wizard had stolen the crown, so the miller's daughter tracked him to
           his lair.
        2  She proved sharper than the wizard, and left his tower with the crown.
        3  She carried the crown to the city by way of the Grey River, and was made
           queen.

      The wizard had stolen the crown, so the miller's daughter tracked him to his
      lair. She proved sharper than the wizard, and left his tower with the crown.
      She carried the crown to the city by way of the Grey River, and was made
      queen.

      That isn't a command. Type "help" for the list.

      That isn't a command. Type "help" for the list.


      """
  })
}

test "print short leaves out a repeat, starts afresh, and leaves print alone" with scenarios {
  with_tool(() => {
    expect replies("1.1.3.3\n1.2.3.2\nprint short\nprint\nprint short\n") == """
      1.1.3.3  Her road brought her to the edge of the Thornwood.
        1.1.3.3.1  She squared her shoulders.
        1.1.3.3.2  After that, her road brought her to the edge of the Thornwood.
        1.1.3.3.3  She nodded to herself.

      1.2.3.2  She kept on until she saw daylight between the trunks.
        1.2.3.2.1  She squared her shoulders.
        1.2.3.2.2  Then she kept on until she saw daylight between the trunks.
        1.2.3.2.3  She tucked a curl behind her ear.

      The old king promised his throne to whoever fetched the crown back from the
      wizard, but the miller's daughter could not be spared while the mill wheel was
      jammed. She got the mill wheel turning. She tied a loaf and an onion in a
      cloth. She kissed her father on his floury cheek. She squared her shoulders.
      After that, her road brought her to the edge of the Thornwood. She nodded to
      herself.

      A hedge of thorns had grown clean across the path. She opened a way through
      the thorns. She followed the path in under the oaks. Then she kept on until
      she saw daylight between the trunks. She tucked a curl behind her ear. Her
      road tilted up, and brought her to the High Pass. She dug her way over the
      High Pass, and came to the foot of the wizard's tower. She proved sharper than
      the wizard, and left his tower with the crown.

      She carried the crown to the city by way of the Grey River, and was made
      queen.

      The old king promised his throne to whoever fetched the crown back from the
      wizard, but the miller's daughter could not be spared while the mill wheel was
      jammed. She got the mill wheel turning. She tied a loaf and an onion in a
      cloth. She kissed her father on his floury cheek. She squared her shoulders.
      After that, her road brought her to the edge of the Thornwood. She nodded to
      herself.

      A hedge of thorns had grown clean across the path. She opened a way through
      the thorns. She followed the path in under the oaks. She squared her
      shoulders. Then she kept on until she saw daylight between the trunks. She
      tucked a curl behind her ear. Her road tilted up, and brought her to the High
      Pass. She dug her way over the High Pass, and came to the foot of the wizard's
      tower. She proved sharper than the wizard, and left his tower with the crown.

      She carried the crown to the city by way of the Grey River, and was made
      queen.

      The old king promised his throne to whoever fetched the crown back from the
      wizard, but the miller's daughter could not be spared while the mill wheel was
      jammed. She got the mill wheel turning. She tied a loaf and an onion in a
      cloth. She kissed her father on his floury cheek. She squared her shoulders.
      After that, her road brought her to the edge of the Thornwood. She nodded to
      herself.

      A hedge of thorns had grown clean across the path. She opened a way through
      the thorns. She followed the path in under the oaks. Then she kept on until
      she saw daylight between the trunks. She tucked a curl behind her ear. Her
      road tilted up, and brought her to the High Pass. She dug her way over the
      High Pass, and came to the foot of the wizard's tower. She proved sharper than
      the wizard, and left his tower with the crown.

      She carried the crown to the city by way of the Grey River, and was made
      queen.


      """
  })
}

test "a sentence that's folded away or opened hasn't been told" with scenarios {
  with_tool(() => {
    expect replies("1.1.3.3\n1.2.3.2\n2.3.3.2\nfold 1.1.3.3\nprint short\n1.2.3.2.1\nprint short\n")
      == """
        1.1.3.3  Her road brought her to the edge of the Thornwood.
          1.1.3.3.1  She squared her shoulders.
          1.1.3.3.2  After that, her road brought her to the edge of the Thornwood.
          1.1.3.3.3  She nodded to herself.

        1.2.3.2  She kept on until she saw daylight between the trunks.
          1.2.3.2.1  She squared her shoulders.
          1.2.3.2.2  Then she kept on until she saw daylight between the trunks.
          1.2.3.2.3  She tucked a curl behind her ear.

        2.3.3.2  She swung a leg over the banister, shot out of the tower door, and
                 landed on her feet.
          2.3.3.2.1  She squared her shoulders.
          2.3.3.2.2  A moment later she swung a leg over the banister, shot out of the
                     tower door, and landed on her feet.
          2.3.3.2.3  She saved that up, to tell by the fire some day.

        1.1.3.3  Her road brought her to the edge of the Thornwood.

        The old king promised his throne to whoever fetched the crown back from the
        wizard, but the miller's daughter could not be spared while the mill wheel was
        jammed. She got the mill wheel turning. She tied a loaf and an onion in a
        cloth. She kissed her father on his floury cheek. Her road brought her to the
        edge of the Thornwood.

        A hedge of thorns had grown clean across the path. She opened a way through
        the thorns. She followed the path in under the oaks. She squared her
        shoulders. Then she kept on until she saw daylight between the trunks. She
        tucked a curl behind her ear. Her road tilted up, and brought her to the High
        Pass. She dug her way over the High Pass, and came to the foot of the wizard's
        tower.

        She got into the tower, though it had no door, and went on to the wizard's
        study. She turned the wizard's own spell on him, and took the crown. The
        wizard's broom sprang up to guard the stair. She put a stop to the broom. She
        bundled the crown into her apron. A moment later she swung a leg over the
        banister, shot out of the tower door, and landed on her feet. She saved that
        up, to tell by the fire some day. Her road ran down at last to the Grey River.

        She carried the crown to the city by way of the Grey River, and was made
        queen.

        1.2.3.2.1  She squared her shoulders.
          1.2.3.2.1.1  She rolled one shoulder back.
          1.2.3.2.1.2  She rolled the other shoulder back to match.
          1.2.3.2.1.3  She stuck out her chin.

        The old king promised his throne to whoever fetched the crown back from the
        wizard, but the miller's daughter could not be spared while the mill wheel was
        jammed. She got the mill wheel turning. She tied a loaf and an onion in a
        cloth. She kissed her father on his floury cheek. Her road brought her to the
        edge of the Thornwood.

        A hedge of thorns had grown clean across the path. She opened a way through
        the thorns. She followed the path in under the oaks. She rolled one shoulder
        back. She rolled the other shoulder back to match. She stuck out her chin.
        Then she kept on until she saw daylight between the trunks. She tucked a curl
        behind her ear. Her road tilted up, and brought her to the High Pass.

        She dug her way over the High Pass, and came to the foot of the wizard's
        tower. She got into the tower, though it had no door, and went on to the
        wizard's study. She turned the wizard's own spell on him, and took the crown.

        The wizard's broom sprang up to guard the stair. She put a stop to the broom.
        She bundled the crown into her apron. She squared her shoulders. A moment
        later she swung a leg over the banister, shot out of the tower door, and
        landed on her feet. She saved that up, to tell by the fire some day. Her road
        ran down at last to the Grey River. She carried the crown to the city by way
        of the Grey River, and was made queen.


        """
  })
}

test "print short keeps print's paragraphs, and the last opened passage" with scenarios {
  with_tool(() => {
    expect replies("2.1.3.2\n3.1.3.3\n1.3.3.3\nprint short\n.1\n", "--seed 2") == """
      2.1.3.2  She waded through the giant's doormat.
        2.1.3.2.1  She squared her shoulders.
        2.1.3.2.2  Then she waded through the giant's doormat.
        2.1.3.2.3  She tucked a curl behind her ear.

      3.1.3.3  She came over the last hill, and down to the city gate.
        3.1.3.3.1  She squared her shoulders.
        3.1.3.3.2  Presently she came over the last hill, and down to the city gate.
        3.1.3.3.3  She tucked a curl behind her ear.

      1.3.3.3  She came to a cliff with hinges, which was the giant's door.
        1.3.3.3.1  She squared her shoulders.
        1.3.3.3.2  After that, she came to a cliff with hinges, which was the
                   giant's door.
        1.3.3.3.3  She nodded to herself.

      The miller's daughter got leave to go after the giant and the stolen crown,
      and came to Gallows Moor. She got past the black hound of Gallows Moor, and
      went on to the Grey River. A flood had knocked every plank off the bridge. She
      mended the bridge. She stepped out onto the bridge. She crossed to the far
      bank, and every peg held. She squared her shoulders. After that, she came to a
      cliff with hinges, which was the giant's door. She nodded to herself.

      The giant's latch was thirty feet above her head. She got the giant's door
      unlatched. She scrambled up the giant's doorsill. Then she waded through the
      giant's doormat. She tucked a curl behind her ear. She stood in the giant's
      hall, no taller than his boot. She sent the giant to sleep, and took the crown
      off his thumb. She escaped past the giant's cat with the crown, and went on to
      the Whispering Marsh.

      A fog came down, so thick that she could not tell path from pool. She got rid
      of the fog. She hopped from tussock to tussock. She paid no heed to the reeds,
      which whispered that she should turn back. Presently she came over the last
      hill, and down to the city gate. She roused the city to let her in, and
      pressed on to the throne room. She proved that the crown was the true one, and
      was crowned with it.

      1.3.3.3.1  She squared her shoulders.
        1.3.3.3.1.1  She rolled one shoulder back.
        1.3.3.3.1.2  She rolled the other shoulder back to match.
        1.3.3.3.1.3  She stuck out her chin.


      """
  })
}

test "a sentence with an opener is no repeat of one without" with scenarios {
  with_tool(() => {
    expect replies("1.1.3.3.1.3\n1.2.3.2.1\nprint short\n") == """
      1.1.3.3.1.3  She stuck out her chin.
        1.1.3.3.1.3.1  As luck would have it, her hem came down and tripped her.
        1.1.3.3.1.3.2  She put her hem to rights.
        1.1.3.3.1.3.3  Then she stuck out her chin.

      1.2.3.2.1  She squared her shoulders.
        1.2.3.2.1.1  She rolled one shoulder back.
        1.2.3.2.1.2  She rolled the other shoulder back to match.
        1.2.3.2.1.3  She stuck out her chin.

      The old king promised his throne to whoever fetched the crown back from the
      wizard, but the miller's daughter could not be spared while the mill wheel was
      jammed. She got the mill wheel turning. She tied a loaf and an onion in a
      cloth. She kissed her father on his floury cheek.

      She rolled one shoulder back. She rolled the other shoulder back to match. As
      luck would have it, her hem came down and tripped her. She put her hem to
      rights. Then she stuck out her chin. After that, her road brought her to the
      edge of the Thornwood. She nodded to herself.

      A hedge of thorns had grown clean across the path. She opened a way through
      the thorns. She followed the path in under the oaks. She stuck out her chin.
      Then she kept on until she saw daylight between the trunks. She tucked a curl
      behind her ear. Her road tilted up, and brought her to the High Pass.

      She dug her way over the High Pass, and came to the foot of the wizard's
      tower. She proved sharper than the wizard, and left his tower with the crown.
      She carried the crown to the city by way of the Grey River, and was made
      queen.


      """
  })
}

test "it's the crowbar that sets her back on her feet" with scenarios {
  with_tool(() => {
    expect replies("2.1.2.2\n", "--seed 17") == """
      2.1.2.2  She tipped the boulder down the hill with the crowbar.
        2.1.2.2.1  She worked the tip of the crowbar under the boulder.
        2.1.2.2.2  She hung from the end of the crowbar until it dipped and set her
                   back on her feet.
        2.1.2.2.3  The boulder leaned, thought about it, and went bounding down the
                   hill.


      """
  })
}

test "people hear of the crown that's in her apron" with scenarios {
  with_tool(() => {
    expect replies("2.3.3\n3.2.3\n1.1.3.3.3\n") == """
      2.3.3  She fled with the crown in her apron, and came to the Grey River.
        2.3.3.1  She bundled the crown into her apron.
        2.3.3.2  She swung a leg over the banister, shot out of the tower door, and
                 landed on her feet.
        2.3.3.3  Her road ran down at last to the Grey River.

      3.2.3  She made her way up through the city, and came to the throne room.
        3.2.3.1  She stepped in under the arch, and into the high street.
        3.2.3.2  Word got around of what she was carrying, and people fell in behind
                 her.
        3.2.3.3  She walked into the throne room in her muddy boots.

      1.1.3.3.3  She nodded to herself.
        1.1.3.3.3.1  She wondered if that was how things stood.
        1.1.3.3.3.2  She thought, on the whole, that it was.
        1.1.3.3.3.3  Her chin went down, and came up again.


      """
  })
}

test "she finds the peat-cutter by ear in the fog" with scenarios {
  with_tool(() => {
    expect replies("3.1.1\n3.1.2.1.1\n", "--seed 2") == """
      3.1.1  A fog came down, so thick that she could not tell path from pool.
        3.1.1.1  A white thread of mist crept out of the reeds.
        3.1.1.2  She took one step on trust, went in up to the knee, and squelched
                 out again.
        3.1.1.3  The fog thickened until she lost sight of her own boots.

      3.1.2.1.1  The peat-cutter had a pair of bellows, but would lend nothing while
                 one of his boots was at the bottom of a dark hole.
        3.1.2.1.1.1  She found the peat-cutter by the sound of his hopping.
        3.1.2.1.1.2  She asked the peat-cutter for the loan of a pair of bellows.
        3.1.2.1.1.3  The peat-cutter said that he could think of no such thing while
                     one of his boots was at the bottom of a dark hole.


      """
  })
}

test "print short tells all of an errand whose loan is in new words" with scenarios {
  with_tool(() => {
    expect replies("2.2.1.2.2\n3.3.3.3.3.2\nprint short\n") == """
      2.2.1.2.2  She got free of the cobweb.
        2.2.1.2.2.1  She persuaded the squirrel to trust her with a brush.
        2.2.1.2.2.2  She swept the cobweb off her face with the brush.
        2.2.1.2.2.3  She returned the brush, and the squirrel wished her luck.

      3.3.3.3.3.2  She got free of the cobweb.
        3.3.3.3.3.2.1  She got the loan of a brush from the squirrel.
        3.3.3.3.3.2.2  She swept the cobweb off her face with the brush.
        3.3.3.3.3.2.3  She gave the brush back to the squirrel.

      The wizard had stolen the crown, so the miller's daughter tracked him to his
      lair. She got into the tower, though it had no door, and went on to the
      wizard's study. She saw the crown on the top shelf, and the wizard reading
      underneath. At that moment a cobweb drifted across her face. She persuaded the
      squirrel to trust her with a brush. She swept the cobweb off her face with the
      brush. She returned the brush, and the squirrel wished her luck. A moment
      later a bluebottle flew too near, and the wizard turned it into a frog without
      looking up. She noticed how many frogs there were, and that some were wearing
      helmets.

      She made a frog of the wizard. She lifted the crown down from the wizard's
      shelf. She escaped past the wizard's broom with the crown, and pressed on to
      the Grey River.

      She got across the Grey River, though the bridge was down, and came to the
      city gate. She roused the city to let her in, and went on to the throne room.
      The chancellor, who had hoped to be king himself, swore that the crown was
      brass. She showed the whole court that the crown was gold.

      She knelt to the old king, and got up leaving two floury marks on the carpet.
      The old king said that a promise was a promise. Of all things, she came over
      sleepy. She woke herself up. At that moment a cobweb drifted across her face.
      She got the loan of a brush from the squirrel. She swept the cobweb off her
      face with the brush. She gave the brush back to the squirrel. After that, the
      crown came down on her head, and the miller's daughter was queen.


      """
  })
}

test "print short tells why she wanted a trifle, and how she used it" with scenarios {
  with_tool(() => {
    expect replies("1.3.1.1.1.3.2\n3.3.3.3.2\nprint short\n") == """
      1.3.1.1.1.3.2  She woke herself up.
        1.3.1.1.1.3.2.1  She found a sprig of mint in a crack in the ice.
        1.3.1.1.1.3.2.2  She chewed the mint until she was wide awake.
        1.3.1.1.1.3.2.3  She threw away what was left of the sprig of mint.

      3.3.3.3.2  She woke herself up.
        3.3.3.3.2.1  She found a sprig of mint behind a tapestry.
        3.3.3.3.2.2  She chewed the mint until she was wide awake.
        3.3.3.3.2.3  She threw away what was left of the sprig of mint.

      The miller's daughter got leave to go after the wizard and the stolen crown,
      and so reached the Thornwood. She cut her way through the Thornwood, and
      pressed on to the High Pass. The wind went off with the best of the mountain
      air. She got only half a lungful from each breath. Of all things, she came
      over sleepy. She found a sprig of mint in a crack in the ice. She chewed the
      mint until she was wide awake. She threw away what was left of the sprig of
      mint. Then she thought of a word that the miller had not taught her, and
      wished for a fan.

      She got her wind back. After that, something grumbled, high up on the
      mountain. Half a winter's snow came down across the road. She tried to climb
      over the snow, sank to the armpits, and floundered out again. She cleared a
      road through the snow. She went up and over the High Pass, and came to the
      foot of the wizard's tower. She proved sharper than the wizard, and left his
      tower with the crown.

      She got across the Grey River, though the bridge was down, and came to the
      city gate. She roused the city to let her in, and went on to the throne room.
      The chancellor, who had hoped to be king himself, swore that the crown was
      brass. She showed the whole court that the crown was gold.

      She knelt to the old king, and got up leaving two floury marks on the carpet.
      The old king said that a promise was a promise. Of all things, she came over
      sleepy. She found a sprig of mint behind a tapestry. She chewed the mint until
      she was wide awake. She threw away what was left of the sprig of mint.
      Presently the crown came down on her head, and the miller's daughter was
      queen.


      """
  })
}

test "print short tells the errand around a smaller one that's new" with scenarios {
  with_tool(() => {
    expect replies("1.2.3.3.2.1\n1.3.3.1.3.2.1\nprint short\n") == """
      1.2.3.3.2.1  She persuaded the woodpecker to trust her with a hammer.
        1.2.3.3.2.1.1  She needed a hammer, and the woodpecker, who had one, needed
                       a hazelnut to stop up a drafty hole.
        1.2.3.3.2.1.2  She found the woodpecker a hazelnut.
        1.2.3.3.2.1.3  The woodpecker handed over the hammer.

      1.3.3.1.3.2.1  She persuaded the woodpecker to trust her with a hammer.
        1.3.3.1.3.2.1.1  She needed a hammer, and the woodpecker, who had one,
                         needed a blue bead to stop up a drafty hole.
        1.3.3.1.3.2.1.2  She found the woodpecker a blue bead.
        1.3.3.1.3.2.1.3  The woodpecker handed over the hammer.

      The miller's daughter got leave to go after the wizard and the stolen crown,
      and so reached the Thornwood. A hedge of thorns had grown clean across the
      path. She opened a way through the thorns.

      She followed the path in under the oaks. She kept on until she saw daylight
      between the trunks. At that moment the heel of her boot worked loose. She
      needed a hammer, and the woodpecker, who had one, needed a hazelnut to stop up
      a drafty hole. She found the woodpecker a hazelnut. The woodpecker handed over
      the hammer. She knocked her boot heel tight with the hammer. She returned the
      hammer, and the woodpecker wished her luck. A moment later her road tilted up,
      and brought her to the High Pass.

      A snowslide had stopped up the pass from wall to wall. She cleared a road
      through the snow. Of all things, an echo got hold of her footsteps, and would
      not stop. She hushed the echo.

      At that moment the heel of her boot worked loose. She needed a hammer, and the
      woodpecker, who had one, needed a blue bead to stop up a drafty hole. She
      found the woodpecker a blue bead. The woodpecker handed over the hammer. She
      knocked her boot heel tight with the hammer. She returned the hammer, and the
      woodpecker wished her luck. A moment later she climbed until the eagles were
      below her. She added a stone to the cairn at the top. She came to the wizard's
      tower, which leaned over to look at her.

      She proved sharper than the wizard, and left his tower with the crown. She
      carried the crown to the city by way of the Grey River, and was made queen.


      """
  })
}

test "print short tells the second part of a trouble that strikes in its first" with scenarios {
  with_tool(() => {
    expect replies(
      "1.1.1.2.1.1.3.1.1\n1.1.1.2.1.1.3.1.2\n1.3.3.3.3.3.3.1\n1.3.3.3.3.3.3.2\nprint short\n"
    ) == """
      1.1.1.2.1.1.3.1.1  Just then her voice dried up.
        1.1.1.2.1.1.3.1.1.1  Her throat began to prickle.
        1.1.1.2.1.1.3.1.1.2  She tried a word, and it came out as a croak.
        1.1.1.2.1.1.3.1.1.3  She knew that there would be no getting on without a
                             honey pot.

      1.1.1.2.1.1.3.1.2  She got her voice back.
        1.1.1.2.1.1.3.1.2.1  She made signs to the bumblebee until she was lent a
                             honey pot.
        1.1.1.2.1.1.3.1.2.2  She soothed her throat with a lick from the honey pot.
        1.1.1.2.1.1.3.1.2.3  The bumblebee had the honey pot back, as good as ever.

      1.3.3.3.3.3.3.1  Just then her voice dried up.
        1.3.3.3.3.3.3.1.1  Her throat began to prickle.
        1.3.3.3.3.3.3.1.2  She tried a word, and it came out as a croak.
        1.3.3.3.3.3.3.1.3  She knew that there would be no getting on without a
                           honey pot.

      1.3.3.3.3.3.3.2  She got her voice back.
        1.3.3.3.3.3.3.2.1  She pulled such a pitiful face that the bumblebee trusted
                           her with a honey pot.
        1.3.3.3.3.3.3.2.2  She soothed her throat with a lick from the honey pot.
        1.3.3.3.3.3.3.2.3  She returned the honey pot, and the bumblebee wished her
                           luck.

      The miller's daughter heard a herald cry that the wizard had stolen the crown,
      and that whoever fetched it back should have the throne. She counted to three.
      Then something came between her and the light.

      Her throat began to prickle. She tried a word, and it came out as a croak. She
      knew that there would be no getting on without a honey pot. She made signs to
      the bumblebee until she was lent a honey pot. She soothed her throat with a
      lick from the honey pot. The bumblebee had the honey pot back, as good as
      ever. A moment later she thought what a story all this would make. She tried a
      line of the story over in her head. She put the line away where she kept such
      things.

      She peered into the shadow, and could make out nothing. She tried to take no
      notice, but what she needed was a lantern. She got some light on the matter.
      Then she told her father that she thought she might try. The miller said that
      she could go when the jammed mill wheel turned, and not before. She got the
      mill wheel turning. She said goodbye to her father, and came to the Thornwood.
      She cut her way through the Thornwood, and pressed on to the High Pass.

      A snowslide had stopped up the pass from wall to wall. She cleared a road
      through the snow. She climbed until the eagles were below her. She added a
      stone to the cairn at the top.

      She gathered up her skirts. Then she came to the wizard's tower, which leaned
      over to look at her. She wondered what her grandmother would have said. Her
      grandmother would have said that a sack is filled a grain at a time.

      As luck would have it, a stone got into her boot. She got the stone out of her
      boot. Her throat began to prickle. She tried a word, and it came out as a
      croak. She pulled such a pitiful face that the bumblebee trusted her with a
      honey pot. She soothed her throat with a lick from the honey pot. She returned
      the honey pot, and the bumblebee wished her luck. A moment later she supposed
      that there was something in that.

      She proved sharper than the wizard, and left his tower with the crown. She
      carried the crown to the city by way of the Grey River, and was made queen.


      """
  })
}

test "print short leaves out an errand that's all repeats" with scenarios {
  with_tool(() => {
    expect replies("1.1.3.1.3.2\n1.1.3.2.2\nprint short\n") == """
      1.1.3.1.3.2  She made the hoist safe.
        1.1.3.1.3.2.1  She found a bit of string behind a flour sack.
        1.1.3.1.3.2.2  She tied back the hoist's hook with the string.
        1.1.3.1.3.2.3  She made sure that the bit of string would stay put, and left
                       it there.

      1.1.3.2.2  She made the hoist safe.
        1.1.3.2.2.1  She found a bit of string behind a flour sack.
        1.1.3.2.2.2  She tied back the hoist's hook with the string.
        1.1.3.2.2.3  She made sure that the bit of string would stay put, and left
                     it there.

      The old king promised his throne to whoever fetched the crown back from the
      wizard, but the miller's daughter could not be spared while the mill wheel was
      jammed. She got the mill wheel turning. As luck would have it, a flour sack
      split down its seam. She saved the sack of flour. Just then the hook of the
      sack hoist swung loose. She found a bit of string behind a flour sack. She
      tied back the hoist's hook with the string. She made sure that the bit of
      string would stay put, and left it there. At last she tied a loaf and an onion
      in a cloth.

      A moment later she kissed her father on his floury cheek. Her road brought her
      to the edge of the Thornwood. She cut her way through the Thornwood, and
      pressed on to the High Pass. She dug her way over the High Pass, and came to
      the foot of the wizard's tower. She proved sharper than the wizard, and left
      his tower with the crown.

      She carried the crown to the city by way of the Grey River, and was made
      queen.


      """
  })
}
