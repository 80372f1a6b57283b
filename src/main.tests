// These tests run the real main on a simulated machine.
import server/scenarios { CommandResult, run_command }

const greeting = """
  0  The miller's daughter got the crown.

  Type a sentence's number to ask how it happened, or "help" for more.


  """

// What the program prints after its greeting.
fn replies(input: Str) -> Text {
  result = run_command("", input: input)
  expect result.exit_code == 0 and result.stderr == ""
  result.stdout.strip_prefix(greeting) else panic("there was no greeting")
}

fn with_tool(scene: fn()) { scenarios.run(main, autostart: false, scene) }

test "the whole tale opens into three sentences, and folds back" with scenarios {
  with_tool(() => {
    expect replies("0\nfold\nprint\n") == """
      0  The miller's daughter got the crown.
        1  The wizard had stolen the crown, so the miller's daughter tracked him to
           his lair.
        2  She proved sharper than the wizard, and left his tower with the crown.
        3  She carried the crown to the city by way of the Grey River, and was made
           queen.

      0  The miller's daughter got the crown.

      The miller's daughter got the crown.


      """
  })
}

test "mistakes are explained, and the session goes on until quit" with scenarios {
  with_tool(() => {
    expect replies("dance\n\n4\nfold 2\nquit\nprint\n") == """
      That isn't a command. Type "help" for the list.

      A sentence's number is 0, or is made of 1s, 2s and 3s, like 2.1.3.

      2 isn't open.


      """
  })
}

test "options" with scenarios {
  with_tool(() => {
    expect run_command("--seed -7") == CommandResult { stdout: greeting }
    expect run_command("--seed many").exit_code == 2
    expect run_command("--help").stdout.contains("--seed")
  })
}
