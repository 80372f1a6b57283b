// `facts` says what must be true before and after a passage.
import ./running { last_reply }

test "facts show a loan being made, and open nothing" {
  expect last_reply(["facts 1.2.2.1"]) == [
    "1.2.2.1  She got the loan of a billhook from the woodcutter.",
    "  Before: She is in the Thornwood. The wizard has the crown. She has yet to",
    "          deal with the hedge of thorns. She has nothing on loan.",
    "  After:  She is in the Thornwood. The wizard has the crown. She has yet to",
    "          deal with the hedge of thorns. She has the woodcutter's billhook on",
    "          loan.",
  ]
  expect last_reply(["facts 1.2.2.1", "list"]) == last_reply(["list"])
}

test "facts follow her through the middle of a journey" {
  expect last_reply(["facts 3.1.3.2"]) == [
    "3.1.3.2  She crossed to the far bank, and every peg held.",
    "  Before: She is on the mended bridge. She is carrying the crown. She has",
    "          nothing on loan.",
    "  After:  She is on the far bank of the Grey River. She is carrying the crown.",
    "          She has nothing on loan.",
  ]
}
