// `loans` says who lent her what, and where it's back.
import server/scenarios
import ./running { replies }

with scenarios

test "loans says when there are none, or the passage is hidden, and opens nothing" {
  expect replies(["loans", "0", "loans 2.1.2", "loans 2", "loans 4", "list"]) == """
    No loan shows in 0.

    0  The miller's daughter got the crown.
      1  The wizard had stolen the crown, so the miller's daughter tracked him to
         his lair.
      2  She proved sharper than the wizard, and left his tower with the crown.
      3  She carried the crown to the city by way of the Grey River, and was made
         queen.

    2.1.2 is hidden inside 2.

    No loan shows in 2.

    A sentence's number is 0, or is made of 1s, 2s and 3s, like 2.1.3.

    1  The wizard had stolen the crown, so the miller's daughter tracked him to
       his lair.
    2  She proved sharper than the wizard, and left his tower with the crown.
    3  She carried the crown to the city by way of the Grey River, and was made
       queen.


    """
}

test "loans lists the whole tale's, or one passage's" {
  expect replies(["3.3.2", "1.1.2", "loans", "loans 3"]) == """
    3.3.2  She showed the whole court that the crown was gold.
      3.3.2.1  She talked the goldsmith into lending her a touchstone.
      3.3.2.2  She tried the crown on the touchstone, and it left a streak of pure
               gold.
      3.3.2.3  The goldsmith had the touchstone back, as good as ever.

    1.1.2  She got the mill wheel turning.
      1.1.2.1  She persuaded the eel-catcher to trust her with a boathook.
      1.1.2.2  She hauled a drowned branch out of the wheel with the boathook.
      1.1.2.3  She returned the boathook, and the eel-catcher wished her luck.

    1.1.2.1  The eel-catcher's boathook, back in 1.1.2.3.
    3.3.2.1  The goldsmith's touchstone, back in 3.3.2.3.

    3.3.2.1  The goldsmith's touchstone, back in 3.3.2.3.


    """
}

// The bare `fold` folds 2.1.2, and not a passage that `loans` was asked about.
test "loans takes a dotted number, and leaves the last opened passage alone" {
  expect replies(["2.1.2", "loans .2", "loans 2.1.3", "fold", "loans"], "--seed 2") == """
    2.1.2  She got the giant's door unlatched.
      2.1.2.1  She got the loan of a ladder from the thatcher.
      2.1.2.2  She went up the ladder, and heaved the latch open.
      2.1.2.3  She gave the ladder back to the thatcher.

    2.1.2.1  The thatcher's ladder, back in 2.1.2.3.

    No loan shows in 2.1.3.

    2.1.2  She got the giant's door unlatched.

    No loan shows in 0.


    """
}

// The last reply is about 2.2.2.3 alone, where the lance goes back.
test "a loan is listed in the sentence where it ends" {
  expect replies(["2.3.2", "2.1.2", "2.2.2", "loans 2", "loans 2223"], "--seed 17") == """
    2.3.2  She put out the fire.
      2.3.2.1  She persuaded the goblin to trust her with a bucket.
      2.3.2.2  She doused the flames with the bucket.
      2.3.2.3  She returned the bucket, and the goblin wished her luck.

    2.1.2  She shifted the boulder.
      2.1.2.1  She talked the miner into lending her a crowbar.
      2.1.2.2  She tipped the boulder down the hill with the crowbar.
      2.1.2.3  The miner had the crowbar back, as good as ever.

    2.2.2  She got the dragon to roll over.
      2.2.2.1  She borrowed a lance from the rusty knight.
      2.2.2.2  She scratched the dragon's itch with the lance, until he rolled
               over for joy.
      2.2.2.3  She took the lance back to the rusty knight, though she would have
               liked to keep it.

    2.1.2.1  The miner's crowbar, back in 2.1.2.3.
    2.2.2.1  The rusty knight's lance, back in 2.2.2.3.
    2.3.2.1  The goblin's bucket, back in 2.3.2.3.

    2.2.2.1  The rusty knight's lance, back in 2.2.2.3.


    """
}

// The boathook's loan begins at 1.1.2.1, and at 1.1.2.1.3 once that's open.
test "a loan's beginning moves down as its sentence is opened" {
  expect replies(["1.1.2", "loans", "1.1.2.1.2", "loans", "loans 1.1.2.1.2"]) == """
    1.1.2  She got the mill wheel turning.
      1.1.2.1  She persuaded the eel-catcher to trust her with a boathook.
      1.1.2.2  She hauled a drowned branch out of the wheel with the boathook.
      1.1.2.3  She returned the boathook, and the eel-catcher wished her luck.

    1.1.2.1  The eel-catcher's boathook, back in 1.1.2.3.

    1.1.2.1.2  She mended the eel-catcher's net.
      1.1.2.1.2.1  She got the loan of a reel of silk from the spider.
      1.1.2.1.2.2  She darned the hole in the net with the spider's silk.
      1.1.2.1.2.3  She gave the reel of silk back to the spider.

    1.1.2.1.2.1  The spider's reel of silk, back in 1.1.2.1.2.3.
    1.1.2.1.3  The eel-catcher's boathook, back in 1.1.2.3.

    1.1.2.1.2.1  The spider's reel of silk, back in 1.1.2.1.2.3.


    """
}

// She has the boathook all through 1.1.2.3.2.2, and borrows the comb for the burrs and again for
// the hermit.
test "a loan that's still running is listed, and a tool that's lent twice is listed twice" {
  expect replies(["1.1.2.3.2", "loans .2", "1.3.2.1.2", "loans"]) == """
    1.1.2.3.2  She got the burrs off the boathook.
      1.1.2.3.2.1  She talked the hedgehog into lending her a comb.
      1.1.2.3.2.2  She raked the burrs off the boathook with the comb.
      1.1.2.3.2.3  The hedgehog had the comb back, as good as ever.

    1.1.2.1  The eel-catcher's boathook, back in 1.1.2.3.3.
    1.1.2.3.2.1  The hedgehog's comb, back in 1.1.2.3.2.3.

    1.3.2.1.2  She set the hermit free from his bedpost.
      1.3.2.1.2.1  She borrowed a comb from the hedgehog.
      1.3.2.1.2.2  She combed twenty years of knots out of the hermit's beard.
      1.3.2.1.2.3  She took the comb back to the hedgehog, though she would have
                   liked to keep it.

    1.1.2.1  The eel-catcher's boathook, back in 1.1.2.3.3.
    1.1.2.3.2.1  The hedgehog's comb, back in 1.1.2.3.2.3.
    1.3.2.1.2.1  The hedgehog's comb, back in 1.3.2.1.2.3.
    1.3.2.1.3  The hermit's shovel, back in 1.3.2.3.


    """
}
