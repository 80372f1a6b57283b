// `more` opens every sentence once more.
import server/scenarios
import ./running { labels, last_reply, replies }

with scenarios

test "more opens each sentence that shows, in the whole tale or in one passage" {
  expect last_reply(["2", "more"]) == last_reply(["1", "3", "2.1", "2.2", "2.3", "list"])
  expect labels(last_reply(["more 2.3"])) == ["2.3.1", "2.3.2", "2.3.3"]
  expect last_reply(["2", "more 2", "list"]) == last_reply(["2.1", "2.2", "2.3", "list"])
}

test "more goes by what shows at the time, so its turn decides the depth" {
  expect labels(last_reply(["more", "1", "list"])).size == 5
  expect labels(last_reply(["1", "more", "list"])).size == 15
  expect last_reply(["more", "1", "more"]) == last_reply(["1", "more"])
}

test "more takes a hidden passage or a dotted number, and lists just that passage" {
  expect replies(["more 2.3", "more .1", "more 2", "list"], "--seed 2") == """
    2.3.1  The giant's cat had lain down across the only way out.
    2.3.2  She lured the cat away from the door.
    2.3.3  She ran with the crown under her arm, and came to the Whispering Marsh.

    2.3.1.1  She turned to go, and found that the way out had grown fur.
    2.3.1.2  The giant's cat opened one eye, as round as a millstone.
    2.3.1.3  The cat put out a paw, and showed her what was in it.

    2.1.1  The giant's latch was thirty feet above her head.
    2.1.2  She got the giant's door unlatched.
    2.1.3  She slipped indoors, and came to the giant's hall.
    2.2.1  The giant sat wide awake, wearing the crown for a thumb ring.
    2.2.2  She sent the giant to sleep.
    2.2.3  She eased the crown off the sleeping giant's thumb.
    2.3.1.1.1  Just then she trod in the giant's gravy, and began leaving tracks.
    2.3.1.1.2  She covered her tracks.
    2.3.1.1.3  A moment later she turned to go, and found that the way out had
               grown fur.
    2.3.1.2.1  She looked about her.
    2.3.1.2.2  After that, the giant's cat opened one eye, as round as a
               millstone.
    2.3.1.2.3  She let out her breath.
    2.3.1.3.1  At that moment she came over sleepy.
    2.3.1.3.2  She woke herself up.
    2.3.1.3.3  At last the cat put out a paw, and showed her what was in it.
    2.3.2.1  She talked the giant's cook into lending her a ladle.
    2.3.2.2  She ladled out a trail of cream, and the cat followed it to the
             pantry.
    2.3.2.3  The giant's cook had the ladle back, as good as ever.
    2.3.3.1  She tucked the crown under her arm.
    2.3.3.2  She ran between the table legs, making for the open air.
    2.3.3.3  Her road grew softer and softer, until it was the Whispering Marsh.

    1  The giant had stolen the crown, so the miller's daughter tracked him to his
       lair.
    2.1.1  The giant's latch was thirty feet above her head.
    2.1.2  She got the giant's door unlatched.
    2.1.3  She slipped indoors, and came to the giant's hall.
    2.2.1  The giant sat wide awake, wearing the crown for a thumb ring.
    2.2.2  She sent the giant to sleep.
    2.2.3  She eased the crown off the sleeping giant's thumb.
    2.3.1.1.1  Just then she trod in the giant's gravy, and began leaving tracks.
    2.3.1.1.2  She covered her tracks.
    2.3.1.1.3  A moment later she turned to go, and found that the way out had
               grown fur.
    2.3.1.2.1  She looked about her.
    2.3.1.2.2  After that, the giant's cat opened one eye, as round as a
               millstone.
    2.3.1.2.3  She let out her breath.
    2.3.1.3.1  At that moment she came over sleepy.
    2.3.1.3.2  She woke herself up.
    2.3.1.3.3  At last the cat put out a paw, and showed her what was in it.
    2.3.2.1  She talked the giant's cook into lending her a ladle.
    2.3.2.2  She ladled out a trail of cream, and the cat followed it to the
             pantry.
    2.3.2.3  The giant's cook had the ladle back, as good as ever.
    2.3.3.1  She tucked the crown under her arm.
    2.3.3.2  She ran between the table legs, making for the open air.
    2.3.3.3  Her road grew softer and softer, until it was the Whispering Marsh.
    3  She carried the crown to the city by way of the Whispering Marsh, and was
       made queen.


    """
}
