// These tests run the real main on a simulated machine.
import server/scenarios { CommandResult, run_command }

const greeting = """
  0  The miller's daughter got the crown.

  Type a sentence's number to ask how it happened, or "help" for more.


  """

// What the program prints after its greeting.
fn replies(input: Str, options: Str = "") -> Text {
  result = run_command(options, input: input)
  expect result.exit_code == 0 and result.stderr == ""
  result.stdout.strip_prefix(greeting) else panic("there was no greeting")
}

fn with_tool(scene: fn()) { scenarios.run(main, autostart: false, scene) }

test "the whole tale opens into three sentences, and folds back" with scenarios {
  with_tool(() => {
    expect replies("0\nfold\nprint\n") == """
      0  The miller's daughter got the crown.
        1  The wizard had stolen the crown, so the miller's daughter tracked him to
           his lair.
        2  She proved sharper than the wizard, and left his tower with the crown.
        3  She carried the crown to the city by way of the Grey River, and was made
           queen.

      0  The miller's daughter got the crown.

      The miller's daughter got the crown.


      """
  })
}

test "mistakes are explained, and the session goes on until quit" with scenarios {
  with_tool(() => {
    expect replies("dance\n\n4\nfold 2\nquit\nprint\n") == """
      That isn't a command. Type "help" for the list.

      A sentence's number is 0, or is made of 1s, 2s and 3s, like 2.1.3.

      2 isn't open.


      """
  })
}

table Typed | line: Str {
  open      | "2.1"
  dig       | ".3"
  more      | "more .1"
  fold      | "fold"
  facts     | "facts"
  list      | "list"
  print     | "print"
  blank     | ""
  mistake   | "4"
  quit      | "q"
}

type Lines = List<Typed> where it.size <= 12

test "the program prints each reply of a session, with either kind of line ending" (
  seed: i32,
  lines: Lines,
  has_returns: Bool,
) with scenarios {
  var session = Session.new(seed), expected = ""
  for typed in lines {
    reply = session.reply(typed.line) else break
    if typed != :blank { expected.add("{reply.join("\n")}\n\n") }
  }

  input = lines.map(typed => typed.line).join(if has_returns { "\r\n" } else { "\n" })
  with_tool(() => { expect replies(input, "--seed {seed}") == expected })
}

test "options" with scenarios {
  with_tool(() => {
    expect run_command("--seed -7") == CommandResult { stdout: greeting }
    expect run_command("--seed many").exit_code == 2
    expect run_command("--help").stdout.contains("--seed")
  })
}

test "she tries the river with a toe, and crosses by the bridge" with scenarios {
  with_tool(() => {
    expect replies("3.1\n") == """
      3.1  She got across the Grey River, though the bridge was down, and came to
           the city gate.
        3.1.1  A flood had knocked every plank off the bridge.
        3.1.2  She mended the bridge.
        3.1.3  She crossed the Grey River by the mended bridge, and came to the city
               gate.


      """
    expect replies("3.1.1\nlist\n") == """
      3.1.1  A flood had knocked every plank off the bridge.
        3.1.1.1  She went along the bank, looking for the bridge.
        3.1.1.2  She found two bare beams, and all the planks washed up in the
                 rushes.
        3.1.1.3  She tried the water with a toe, and the river tried to take the
                 rest of her.

      1  The wizard had stolen the crown, so the miller's daughter tracked him to
         his lair.
      2  She proved sharper than the wizard, and left his tower with the crown.
      3.1.1.1  She went along the bank, looking for the bridge.
      3.1.1.2  She found two bare beams, and all the planks washed up in the rushes.
      3.1.1.3  She tried the water with a toe, and the river tried to take the rest
               of her.
      3.1.2  She mended the bridge.
      3.1.3  She crossed the Grey River by the mended bridge, and came to the city
             gate.
      3.2  She roused the city to let her in, and went on to the throne room.
      3.3  She proved that the crown was the true one, and was crowned with it.


      """
  })
}

test "the giant's latch and the dragon's boulder open and fold" with scenarios {
  with_tool(() => {
    expect replies("2.1.2\nfold 2.1\n", "--seed 2") == """
      2.1.2  She got the giant's door unlatched.
        2.1.2.1  She got the loan of a ladder from the thatcher.
        2.1.2.2  She went up the ladder, and heaved the latch open.
        2.1.2.3  She gave the ladder back to the thatcher.

      2.1  She got the better of the giant's latch, and pressed on to the giant's
           hall.


      """
    expect replies("2.1.2\nfold 0\nprint\n", "--seed 17") == """
      2.1.2  She shifted the boulder.
        2.1.2.1  She talked the miner into lending her a crowbar.
        2.1.2.2  She tipped the boulder down the hill with the crowbar.
        2.1.2.3  The miner had the crowbar back, as good as ever.

      0  The miller's daughter got the crown.

      The miller's daughter got the crown.


      """
  })
}
