// `facts` says what must be true before and after a passage.
import server/scenarios
import ./running { last_reply, replies }

with scenarios

test "facts show a loan being made, and open nothing" {
  expect last_reply(["facts 1.2.2.1"]) == [
    "1.2.2.1  She got the loan of a billhook from the woodcutter.",
    "  Before: She is in the Thornwood. The wizard has the crown. She has yet to",
    "          deal with the hedge of thorns. She has nothing on loan.",
    "  After:  She is in the Thornwood. The wizard has the crown. She has yet to",
    "          deal with the hedge of thorns. She has the woodcutter's billhook on",
    "          loan.",
  ]
  expect last_reply(["facts 1.2.2.1", "list"]) == last_reply(["list"])
}

test "facts follow her through the middle of a journey" {
  expect last_reply(["facts 3.1.3.2"]) == [
    "3.1.3.2  She crossed to the far bank, and every peg held.",
    "  Before: She is on the mended bridge. She is carrying the crown. She has",
    "          nothing on loan.",
    "  After:  She is on the far bank of the Grey River. She is carrying the crown.",
    "          She has nothing on loan.",
  ]
}

// That's 0 at first. The `list` shows that asking about a hidden sentence opened nothing.
test "facts with no number means the passage that was opened last" {
  expect replies(["facts", "facts 1.2.2.1.2.1.2.1", "list", "1.1.2.3.2", "facts", "facts .1"])
    == """
      0  The miller's daughter got the crown.
        Before: She is at the mill. The wizard has the crown. She has nothing on
                loan.
        After:  She is in the throne room. She is wearing the crown. She has nothing
                on loan.

      1.2.2.1.2.1.2.1  She found a button among the dead leaves.
        Before: She is in the Thornwood. The wizard has the crown. She has yet to
                deal with the hedge of thorns. The woodcutter is waiting for a
                favor. The beetle wants a button. She has nothing on loan.
        After:  She is in the Thornwood. The wizard has the crown. She has yet to
                deal with the hedge of thorns. The woodcutter is waiting for a
                favor. The beetle wants a button. She has a button. She has nothing
                on loan.

      0  The miller's daughter got the crown.

      1.1.2.3.2  She got the burrs off the boathook.
        1.1.2.3.2.1  She talked the hedgehog into lending her a comb.
        1.1.2.3.2.2  She raked the burrs off the boathook with the comb.
        1.1.2.3.2.3  The hedgehog had the comb back, as good as ever.

      1.1.2.3.2  She got the burrs off the boathook.
        Before: She is at the mill. The wizard has the crown. There are burrs on the
                boathook. She has the eel-catcher's boathook on loan.
        After:  She is at the mill. The wizard has the crown. She has the
                eel-catcher's boathook on loan.

      1.1.2.3.2.1  She talked the hedgehog into lending her a comb.
        Before: She is at the mill. The wizard has the crown. There are burrs on the
                boathook. She has the eel-catcher's boathook on loan.
        After:  She is at the mill. The wizard has the crown. There are burrs on the
                boathook. She has the eel-catcher's boathook on loan. She has the
                hedgehog's comb on loan.


      """
}
