// Each other file in this folder tests the replies to one command, except that wording.tests is
// about the words of particular sentences. These helpers type the commands.
import server/scenarios { CommandResult, run_command }
import ../main
import ../session { Session }

pub const greeting = """
  0  The miller's daughter got the crown.

  Type a sentence's number to ask how it happened, or "help" for more.


  """

// Runs the real main on a simulated machine.
pub fn run(options: Str, input: Str = "") -> CommandResult {
  var result = CommandResult {}
  scenarios.run(main.main, autostart: false, () => { result = run_command(options, input: input) })
  result
}

// What the program prints after its greeting.
pub fn replies_to_input(input: Str, options: Str = "") -> Text {
  result = run(options, input)
  expect result.exit_code == 0 and result.stderr == ""
  result.stdout.strip_prefix(greeting) else panic("there was no greeting")
}

pub fn replies(lines: [Text], options: Str = "") -> Text {
  replies_to_input("{lines.join("\n")}\n", options)
}

// The reply to the last of the lines, straight from a session.
pub fn last_reply(lines: [Text], seed: Int = 1) -> List<Text> {
  var session = Session.new(seed), reply = List<Text>()
  for line in lines { reply = session.reply(line) else panic("the session ended") }
  reply
}

// The numbers of the sentences in a list.
pub fn labels(lines: [Text]) -> List<Text> {
  lines.filter(line => not line.starts_with(" ")).map(line => "{line.cut(' ').0}")
}
