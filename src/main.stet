// snowflake [--seed N]
//
// Reads commands from standard input, a line at a time, and prints the reply to each.
import cli
import io
import ./session { Session }

// Tells a one-sentence tale, in which any sentence opens into three smaller ones.
data Options {
  seed: Int = 1,  // choose which tale is told
}

Options is cli.Cli { seed as "--seed N" }

fn say(lines: [Text]) {
  if lines.is_empty() { return }

  for line in lines { Console.print(line) }
  Console.print("")
}

fn converse(seed: Int) {
  var session = Session.new(seed), input = io.stdin()
  is_interactive = Terminal.is_terminal(:input) and Terminal.is_terminal(:output)
  say(session.greeting())
  loop {
    if is_interactive { io.write_stdout("> ") }
    line = input.read_line() else return
    reply = session.reply(line.utf8_lossy()) else return
    say(reply)
  }
}

fn main() -> u8 {
  options = cli.read<Options>("snowflake") catch e { return cli.report(e) }
  converse(options.seed) catch e { return io.report(1, "snowflake: {e}") }

  0
}
