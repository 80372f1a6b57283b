// `print` gives the tale as prose. page.tests checks its layout in other tales.
import server/scenarios
import ./running { replies }

with scenarios

test "three full levels print as a paragraph for each act" {
  expect replies(["more", "more", "more", "print"], "--seed -7") == """
    1  The wizard had stolen the crown, so the miller's daughter tracked him to
       his lair.
    2  She proved sharper than the wizard, and left his tower with the crown.
    3  She carried the crown to the city by way of the High Pass, and was made
       queen.

    1.1  The miller's daughter got leave to go after the wizard and the stolen
         crown, and so reached the Whispering Marsh.
    1.2  She found a way over the Whispering Marsh in spite of the fog, and
         pressed on to the Thornwood.
    1.3  She cut her way through the Thornwood, and came to the foot of the
         wizard's tower.
    2.1  She got into the tower, though it had no door, and went on to the
         wizard's study.
    2.2  She turned the wizard's own spell on him, and took the crown.
    2.3  She escaped past the wizard's broom with the crown, and pressed on to the
         High Pass.
    3.1  She dug her way over the High Pass, and came to the city gate.
    3.2  She roused the city to let her in, and went on to the throne room.
    3.3  She proved that the crown was the true one, and was crowned with it.

    1.1.1  The old king promised his throne to whoever fetched the crown back from
           the wizard, but the miller's daughter could not be spared while the
           mill wheel was jammed.
    1.1.2  She got the mill wheel turning.
    1.1.3  She said goodbye to her father, and came to the Whispering Marsh.
    1.2.1  A fog came down, so thick that she could not tell path from pool.
    1.2.2  She got rid of the fog.
    1.2.3  She picked her way over the marsh, and came to the Thornwood.
    1.3.1  A hedge of thorns had grown clean across the path.
    1.3.2  She opened a way through the thorns.
    1.3.3  She walked on through the Thornwood, and came to the foot of the
           wizard's tower.
    2.1.1  The tower had no door at all.
    2.1.2  She gave the tower a door.
    2.1.3  She climbed the winding stair, and came to the wizard's study.
    2.2.1  The wizard sat under the crown's shelf, turning all comers into frogs.
    2.2.2  She made a frog of the wizard.
    2.2.3  She lifted the crown down from the wizard's shelf.
    2.3.1  The wizard's broom sprang up to guard the stair.
    2.3.2  She put a stop to the broom.
    2.3.3  She fled with the crown in her apron, and came to the High Pass.
    3.1.1  A snowslide had stopped up the pass from wall to wall.
    3.1.2  She cleared a road through the snow.
    3.1.3  She went up and over the High Pass, and came to the city gate.
    3.2.1  The gate was shut, and the whole watch was asleep behind it.
    3.2.2  She woke the watch, and had the gate opened.
    3.2.3  She made her way up through the city, and came to the throne room.
    3.3.1  The chancellor, who had hoped to be king himself, swore that the crown
           was brass.
    3.3.2  She showed the whole court that the crown was gold.
    3.3.3  The old king kept his word, and set the crown on her head.

    The old king promised his throne to whoever fetched the crown back from the
    wizard, but the miller's daughter could not be spared while the mill wheel was
    jammed. She got the mill wheel turning. She said goodbye to her father, and
    came to the Whispering Marsh. A fog came down, so thick that she could not
    tell path from pool. She got rid of the fog. She picked her way over the
    marsh, and came to the Thornwood. A hedge of thorns had grown clean across the
    path. She opened a way through the thorns. She walked on through the
    Thornwood, and came to the foot of the wizard's tower.

    The tower had no door at all. She gave the tower a door. She climbed the
    winding stair, and came to the wizard's study. The wizard sat under the
    crown's shelf, turning all comers into frogs. She made a frog of the wizard.
    She lifted the crown down from the wizard's shelf. The wizard's broom sprang
    up to guard the stair. She put a stop to the broom. She fled with the crown in
    her apron, and came to the High Pass.

    A snowslide had stopped up the pass from wall to wall. She cleared a road
    through the snow. She went up and over the High Pass, and came to the city
    gate. The gate was shut, and the whole watch was asleep behind it. She woke
    the watch, and had the gate opened. She made her way up through the city, and
    came to the throne room. The chancellor, who had hoped to be king himself,
    swore that the crown was brass. She showed the whole court that the crown was
    gold. The old king kept his word, and set the crown on her head.


    """
}
