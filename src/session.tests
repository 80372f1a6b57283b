// The reply to the last of the lines.
fn last_reply(lines: [Str], seed: Int = 1) -> List<Text> {
  var session = Session.new(seed), reply = List<Text>()
  for line in lines { reply = session.reply(line) else panic("the session ended") }
  reply
}

fn labels(lines: [Text]) -> List<Text> {
  lines.filter(line => not line.starts_with(" ")).map(line => "{line.cut(' ').0}")
}

test "opening a hidden sentence opens the way down to it" {
  expect labels(last_reply(["2.3", "list"])) == ["1", "2.1", "2.2", "2.3.1", "2.3.2", "2.3.3", "3"]
}

test "a dot digs down from the last passage, and a bare fold climbs back" {
  expect last_reply(["2", ".3", ".1", "list"]) == last_reply(["2.3.1", "list"])
  expect last_reply(["2.3.1", "fold", "fold", "list"]) == last_reply(["2", "list"])
}

test "a passage is the same when it's opened again" {
  expect last_reply(["2.3", "fold 0", "2.3"]) == last_reply(["2.3"])
}

test "no line stops the session by accident" (line: Text) {
  var session = Session.new(1)
  expect (session.reply(line) is none) == (line.trim().lower_ascii() is "quit" | "q")
}

test "facts show a loan being made, and open nothing" {
  expect last_reply(["facts 1.2.2.1"]) == [
    "1.2.2.1  She got the loan of a billhook from the woodcutter.",
    "  Before: She is in the Thornwood. The wizard has the crown. She has yet to",
    "          deal with the hedge of thorns. She has nothing on loan.",
    "  After:  She is in the Thornwood. The wizard has the crown. She has yet to",
    "          deal with the hedge of thorns. She has the woodcutter's billhook on",
    "          loan.",
  ]
  expect last_reply(["facts 1.2.2.1", "list"]) == last_reply(["list"])
}

test "facts follow her through the middle of a journey" {
  expect last_reply(["facts 3.1.3.2"]) == [
    "3.1.3.2  She crossed to the far bank, and every peg held.",
    "  Before: She is on the mended bridge. She is carrying the crown. She has",
    "          nothing on loan.",
    "  After:  She is on the far bank of the Grey River. She is carrying the crown.",
    "          She has nothing on loan.",
  ]
}

test "more opens each sentence that shows, in the whole tale or in one passage" {
  expect last_reply(["2", "more"]) == last_reply(["1", "3", "2.1", "2.2", "2.3", "list"])
  expect labels(last_reply(["more 2.3"])) == ["2.3.1", "2.3.2", "2.3.3"]
  expect last_reply(["2", "more 2", "list"]) == last_reply(["2.1", "2.2", "2.3", "list"])
}

test "more goes by what shows at the time, so its turn decides the depth" {
  expect labels(last_reply(["more", "1", "list"])).size == 5
  expect labels(last_reply(["1", "more", "list"])).size == 15
  expect last_reply(["more", "1", "more"]) == last_reply(["1", "more"])
}
