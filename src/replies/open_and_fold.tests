// Opening a sentence by its number, and folding it again.
import server/scenarios
import ./running { labels, last_reply, replies, replies_to_input }

with scenarios

test "the whole tale opens into three sentences, and folds back" {
  expect replies(["0", "fold", "print"]) == """
    0  The miller's daughter got the crown.
      1  The wizard had stolen the crown, so the miller's daughter tracked him to
         his lair.
      2  She proved sharper than the wizard, and left his tower with the crown.
      3  She carried the crown to the city by way of the Grey River, and was made
         queen.

    0  The miller's daughter got the crown.

    The miller's daughter got the crown.


    """
}

test "the giant's latch and the dragon's boulder open and fold" {
  expect replies(["2.1.2", "fold 2.1"], "--seed 2") == """
    2.1.2  She got the giant's door unlatched.
      2.1.2.1  She got the loan of a ladder from the thatcher.
      2.1.2.2  She went up the ladder, and heaved the latch open.
      2.1.2.3  She gave the ladder back to the thatcher.

    2.1  She got the better of the giant's latch, and pressed on to the giant's
         hall.


    """
  expect replies(["2.1.2", "fold 0", "print"], "--seed 17") == """
    2.1.2  She shifted the boulder.
      2.1.2.1  She talked the miner into lending her a crowbar.
      2.1.2.2  She tipped the boulder down the hill with the crowbar.
      2.1.2.3  The miner had the crowbar back, as good as ever.

    0  The miller's daughter got the crown.

    The miller's daughter got the crown.


    """
}

test "opening a hidden sentence opens the way down to it" {
  expect labels(last_reply(["2.3", "list"])) == ["1", "2.1", "2.2", "2.3.1", "2.3.2", "2.3.3", "3"]
}

test "a dot digs down from the last passage, and a bare fold climbs back" {
  expect last_reply(["2", ".3", ".1", "list"]) == last_reply(["2.3.1", "list"])
  expect last_reply(["2.3.1", "fold", "fold", "list"]) == last_reply(["2", "list"])
}

test "a passage is the same when it's opened again" {
  expect last_reply(["2.3", "fold 0", "2.3"]) == last_reply(["2.3"])
}

test "how opens a sentence, and a bare fold climbs to the top and stops there" {
  expect replies(
    ["how 21", ".3", "fold", "fold", "fold", "fold", "fold", "open 2.1.3"],
    "--seed 17",
  ) == """
    2.1  She broke into the dragon's cave, and pressed on to the dragon's den.
      2.1.1  The dragon had stopped the cave with a boulder.
      2.1.2  She shifted the boulder.
      2.1.3  She followed the tunnel down, and came to the dragon's den.

    2.1.3  She followed the tunnel down, and came to the dragon's den.
      2.1.3.1  She ducked in under the rock.
      2.1.3.2  She felt her way along a wall that grew warmer at every step, until
               it glowed.
      2.1.3.3  She came out into the red glow of the dragon's den.

    2.1.3  She followed the tunnel down, and came to the dragon's den.

    2.1  She broke into the dragon's cave, and pressed on to the dragon's den.

    2  She slipped the crown out of the dragon's hoard, and was not eaten.

    0  The miller's daughter got the crown.

    0 isn't open.

    2.1.3  She followed the tunnel down, and came to the dragon's den.
      2.1.3.1  She ducked in under the rock.
      2.1.3.2  She felt her way along a wall that grew warmer at every step, until
               it glowed.
      2.1.3.3  She came out into the red glow of the dragon's den.


    """
}

test "a deep first sentence still says who she is, and a long number gets a line to itself" {
  expect replies_to_input("1111111111111\n.1\nfold") == """
    1.1.1.1.1.1.1.1.1.1.1.1.1  This is a tale of the miller's daughter, and it
                               began when she looked about her.
      1.1.1.1.1.1.1.1.1.1.1.1.1.1
          This is a tale of the miller's daughter, and it began when she looked to
          the left.
      1.1.1.1.1.1.1.1.1.1.1.1.1.2
          She looked to the right.
      1.1.1.1.1.1.1.1.1.1.1.1.1.3
          She looked up, which most people forget to do.

    1.1.1.1.1.1.1.1.1.1.1.1.1.1  This is a tale of the miller's daughter, and it
                                 began when she looked to the left.
      1.1.1.1.1.1.1.1.1.1.1.1.1.1.1
          This is a tale of the miller's daughter, and it began when she came over
          sleepy.
      1.1.1.1.1.1.1.1.1.1.1.1.1.1.2
          She woke herself up.
      1.1.1.1.1.1.1.1.1.1.1.1.1.1.3
          Then she looked to the left.

    1.1.1.1.1.1.1.1.1.1.1.1.1.1  This is a tale of the miller's daughter, and it
                                 began when she looked to the left.


    """
}
