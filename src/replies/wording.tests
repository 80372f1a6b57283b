// Sentences whose exact words matter, since other words would contradict the tale or mislead.
import server/scenarios
import ./running { replies }

with scenarios

// She wets a toe in 3.1.1.3, so 3.1.3 mustn't say that her feet stay dry.
test "she tries the river with a toe, and crosses by the bridge" {
  expect replies(["3.1"]) == """
    3.1  She got across the Grey River, though the bridge was down, and came to
         the city gate.
      3.1.1  A flood had knocked every plank off the bridge.
      3.1.2  She mended the bridge.
      3.1.3  She crossed the Grey River by the mended bridge, and came to the city
             gate.


    """
  expect replies(["3.1.1", "list"]) == """
    3.1.1  A flood had knocked every plank off the bridge.
      3.1.1.1  She went along the bank, looking for the bridge.
      3.1.1.2  She found two bare beams, and all the planks washed up in the
               rushes.
      3.1.1.3  She tried the water with a toe, and the river tried to take the
               rest of her.

    1  The wizard had stolen the crown, so the miller's daughter tracked him to
       his lair.
    2  She proved sharper than the wizard, and left his tower with the crown.
    3.1.1.1  She went along the bank, looking for the bridge.
    3.1.1.2  She found two bare beams, and all the planks washed up in the rushes.
    3.1.1.3  She tried the water with a toe, and the river tried to take the rest
             of her.
    3.1.2  She mended the bridge.
    3.1.3  She crossed the Grey River by the mended bridge, and came to the city
           gate.
    3.2  She roused the city to let her in, and went on to the throne room.
    3.3  She proved that the crown was the true one, and was crowned with it.


    """
}

// In 2.1.2.2.2, a comma after "dipped" would make it she who "set her back on her feet".
test "it's the crowbar that sets her back on her feet" {
  expect replies(["2.1.2.2"], "--seed 17") == """
    2.1.2.2  She tipped the boulder down the hill with the crowbar.
      2.1.2.2.1  She worked the tip of the crowbar under the boulder.
      2.1.2.2.2  She hung from the end of the crowbar until it dipped and set her
                 back on her feet.
      2.1.2.2.3  The boulder leaned, thought about it, and went bounding down the
                 hill.


    """
}

// 2.3.3.1 hides the crown, so in 3.2.3.2 nobody sees it.
test "people hear of the crown that's in her apron" {
  expect replies(["2.3.3", "3.2.3", "1.1.3.3.3"]) == """
    2.3.3  She fled with the crown in her apron, and came to the Grey River.
      2.3.3.1  She bundled the crown into her apron.
      2.3.3.2  She swung a leg over the banister, shot out of the tower door, and
               landed on her feet.
      2.3.3.3  Her road ran down at last to the Grey River.

    3.2.3  She made her way up through the city, and came to the throne room.
      3.2.3.1  She stepped in under the arch, and into the high street.
      3.2.3.2  Word got around of what she was carrying, and people fell in behind
               her.
      3.2.3.3  She walked into the throne room in her muddy boots.

    1.1.3.3.3  She nodded to herself.
      1.1.3.3.3.1  She wondered if that was how things stood.
      1.1.3.3.3.2  She thought, on the whole, that it was.
      1.1.3.3.3.3  Her chin went down, and came up again.


    """
}

// 3.1.1.3 blinds her, so in 3.1.2.1.1.1 she goes by sound.
test "she finds the peat-cutter by ear in the fog" {
  expect replies(["3.1.1", "3.1.2.1.1"], "--seed 2") == """
    3.1.1  A fog came down, so thick that she could not tell path from pool.
      3.1.1.1  A white thread of mist crept out of the reeds.
      3.1.1.2  She took one step on trust, went in up to the knee, and squelched
               out again.
      3.1.1.3  The fog thickened until she lost sight of her own boots.

    3.1.2.1.1  The peat-cutter had a pair of bellows, but would lend nothing while
               one of his boots was at the bottom of a dark hole.
      3.1.2.1.1.1  She found the peat-cutter by the sound of his hopping.
      3.1.2.1.1.2  She asked the peat-cutter for the loan of a pair of bellows.
      3.1.2.1.1.3  The peat-cutter said that he could think of no such thing while
                   one of his boots was at the bottom of a dark hole.


    """
}
