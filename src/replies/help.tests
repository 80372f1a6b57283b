// `help` lists the commands.
import server/scenarios
import ./running { replies }

with scenarios

test "help and ? give the same list" {
  list = """
    2.1        ask how: open sentence 2.1 into three (so do 21 and "open 2.1")
    .3         open the third part of the passage that you opened last
    more       open every sentence once more ("more 2.1" for just that passage)
    fold 2.1   fold a passage back into its sentence
    facts 2.1  show what must be true before and after a passage
    loans      show who lent her what ("loans 2.1" for just that passage)
    list       show the tale as it stands, with each sentence's number
    print      print the tale as it stands, as prose
               ("print short" leaves out the repeats)
    help       show this list
    quit       leave
    Sentence 0 is the whole tale. With no number, fold and facts mean the passage
    that you opened last.


    """
  expect replies(["help", "?"]) == "{list}{list}"
}
