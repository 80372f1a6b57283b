test "no line stops the session by accident" (line: Text) {
  var session = Session.new(1)
  expect (session.reply(line) is none) == (line.trim().lower_ascii() is "quit" | "q")
}
