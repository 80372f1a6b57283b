// `more` opens every sentence once more.
import ./running { labels, last_reply }

test "more opens each sentence that shows, in the whole tale or in one passage" {
  expect last_reply(["2", "more"]) == last_reply(["1", "3", "2.1", "2.2", "2.3", "list"])
  expect labels(last_reply(["more 2.3"])) == ["2.3.1", "2.3.2", "2.3.3"]
  expect last_reply(["2", "more 2", "list"]) == last_reply(["2.1", "2.2", "2.3", "list"])
}

test "more goes by what shows at the time, so its turn decides the depth" {
  expect labels(last_reply(["more", "1", "list"])).size == 5
  expect labels(last_reply(["1", "more", "list"])).size == 15
  expect last_reply(["more", "1", "more"]) == last_reply(["1", "more"])
}
