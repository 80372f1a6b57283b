// How the program starts, reads its lines and ends. Each command's own tests are in replies/.
import server/scenarios { CommandResult }
import ./replies/running { greeting, replies, replies_to_input, run }

with scenarios

test "options" {
  expect run("--seed -7") == CommandResult { stdout: greeting }
  expect run("--help").stdout.contains("--seed")
}

test "a seed that isn't a number is refused, and nothing is told" {
  result = run("--seed many", "print\n")
  expect result.exit_code == 2 and result.stdout == "" and result.stderr.contains("--seed")
}

test "mistakes are explained, and the session goes on until quit" {
  expect replies(["dance", "", "4", "fold 2", "quit", "print"]) == """
    That isn't a command. Type "help" for the list.

    A sentence's number is 0, or is made of 1s, 2s and 3s, like 2.1.3.

    2 isn't open.


    """
}

test "a badly written number is a mistake, loud or blank lines are not, and q leaves" {
  expect replies_to_input("open\r\n1..2\r\n0.1\r\n\r\n1 2\r\nfold 3\r\n  LIST \r\nq\r\nprint\r\n")
    == """
      A sentence's number is 0, or is made of 1s, 2s and 3s, like 2.1.3.

      A sentence's number is 0, or is made of 1s, 2s and 3s, like 2.1.3.

      A sentence's number is 0, or is made of 1s, 2s and 3s, like 2.1.3.

      That isn't a command. Type "help" for the list.

      3 isn't open.

      0  The miller's daughter got the crown.


      """
}

table Typed | line: Str {
  open      | "2.1"
  dig       | ".3"
  more      | "more .1"
  fold      | "fold"
  facts     | "facts"
  loans     | "loans"
  list      | "list"
  print     | "print"
  short     | "print short"
  blank     | ""
  mistake   | "4"
  quit      | "q"
}

type Lines = List<Typed> where it.size <= 12

test "the program prints each reply of a session, with either kind of line ending" (
  seed: i32,
  lines: Lines,
  has_returns: Bool,
) {
  var session = Session.new(seed), expected = ""
  for typed in lines {
    reply = session.reply(typed.line) else break
    if typed != :blank { expected.add("{reply.join("\n")}\n\n") }
  }

  input = lines.map(typed => typed.line).join(if has_returns { "\r\n" } else { "\n" })
  expect replies_to_input(input, "--seed {seed}") == expected
}
