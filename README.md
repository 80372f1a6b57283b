# A Story Like a Snowflake

The whole story is one sentence: *The miller's daughter got the crown.* Ask how, and it opens into
three. So does each of those, with helpers, tools and setbacks of its own, down to the finding of a
button and beyond. Dig wherever you like, and print the tale at whatever uneven depth you've reached.
Each place where she stops has its own setbacks and its own small helper, from a split flour sack
and a weevil at the mill to a rucked carpet and a lapdog at court.

    stet build
    tmp/main              # or another tale: tmp/main --seed 2

Type `0`, and then the number of any sentence:

    > 0
    0  The miller's daughter got the crown.
      1  The wizard had stolen the crown, so the miller's daughter tracked him to
         his lair.
      2  She proved sharper than the wizard, and left his tower with the crown.
      3  She carried the crown to the city by way of the Grey River, and was made
         queen.

    > 1.2.2.1.2.1.2
    1.2.2.1.2.1.2  She hunted up a button for the beetle.
      1.2.2.1.2.1.2.1  She found a button among the dead leaves.
      1.2.2.1.2.1.2.2  The beetle inspected the button, and allowed that it would
                       do.
      1.2.2.1.2.1.2.3  She gave the beetle the button to keep.

| Type | To |
|-|-|
| `2.1`, `21` or `open 2.1` | open that sentence into three |
| `.3` | open the third part of the passage that you opened last |
| `more`, `more 2.1` | open every sentence once more, in the whole tale or in one passage |
| `fold 2.1` | fold a passage back into its sentence |
| `facts 2.1` | see what must be true before and after a passage |
| `loans`, `loans 2.1` | see who lent her what and where it's back, in the whole tale or in one passage |
| `list` | see the tale as it stands, with each sentence's number |
| `print` | see the tale as it stands, as prose |
| `print short` | see the same prose without the repeats, except those that the rest depends on |
| `help`, `quit` | see the commands, or leave |

Commands can come from a pipe too. This ends with the tale in 81 sentences:

    printf 'more\nmore\nmore\nmore\nprint\n' | tmp/main

`print short` leaves out a sentence that has exactly the words of an earlier one. But it never tells
half an *errand*, which is a passage where a trouble strikes, together with the next, which puts it
right. If any of an errand is new, you also hear what went wrong, and how she got, used and gave up
the remedy. Seven levels with seed 1 go from 2,187 sentences to 1,468, of which 196 are such repeats.

## The words that the notes and the code use
Behind each sentence is an *event*, which needs and changes a few *facts*: where she is, who has the
crown, what she has yet to put right, and what she has borrowed or found.

- A *trouble* is anything that she has to put right. It's one of the plot's nine great *trials*, the
  *price* that a helper asks for a loan, or a small *setback*.
- There are three kinds of setback. A *snag*, such as hiccups, can strike anywhere. A *mishap*, such
  as a split flour sack at the mill, belongs to one place. A *hitch* holds up a loan or its return.
- A trouble's *remedy* is a helper's tool, or else a *trifle*, which is a thing that belongs to
  nobody, such as a button.
- A *cure* is the passage in which she gets the remedy, uses it and gives it up. An *errand* is the
  passage in which a trouble strikes, together with its cure.
- A *gesture* is an action that changes nothing, such as a nod.
- A *repeat* is a sentence with exactly the words of an earlier one, and any other is a *first
  telling*.

## How large a tale can get
No tale is refused for its size, so the program stops if memory or the stack runs out. These figures
are rough:

| Tale | Command | Time | Memory |
|-|-|-|-|
| Eleven full levels, or 177,147 sentences | piping in the 59,049 numbers, and folding each | 1 s | 30 MB |
| Twelve full levels, or 531,441 sentences | `more` twelve times | 1 s | 290 MB |
| Fifteen full levels, or 14 million sentences | `more` fifteen times, and `loans` | 40 s | 8 GB |
| One sentence open 30,000 levels down | `print`, `print short` or `loans` | up to 4 s | 3 GB |
| One sentence open 100,000 levels down | opening and folding it | 1 s | 30 MB |
| One sentence open 400,000 levels down | opening it | 6 s | 60 MB |

Each `more` triples the memory. What `list`, `print` and `loans` need grows with the square of the
deepest open level, even for `loans` on one small passage, so at 100,000 levels it would be over
30 GB. Opening a sentence two million levels down overflows the stack. `print short` takes about the
same time and memory as `print`.

## What's proved, and what's tested
These are proved of the events, for every seed and at any depth:
- Any sentence opens. Its three parts start where it started, follow on from each other, and end
  where it ended.
- However the tale is opened, what each sentence needs is true when it's reached, and the tale leads
  from the mill to her wearing the crown.
- A tool is back with its owner before it's lent again, before she moves on, and at the end. She
  uses or returns one only while she has it, and a person lends it and takes it back only at home.
- A trouble is cured only after it has struck, doesn't strike again until then, and is cured before
  she moves on. She uses a trifle only between finding it and parting with it. She is crowned only
  after she has taken the crown.
- In the passage where a trouble strikes, it's cured before the event that it holds up.
- Once a trouble has taken her speech, her sight or the use of her fingers, she makes no gesture and
  cures no other setback that calls for it, until that trouble is put right. Which troubles take
  each power, and which gestures and setbacks call for it, is listed by hand. That she does without
  it while she borrows, searches or gives something back is only tested.
- A place's own setback strikes and is cured only there. Its own helper asks a price, lends a tool
  and takes it back only there.
- In the first five levels, no setback strikes twice. The same hitch with two different tools or
  owners counts as two.
- Whatever state she's in, there are gestures left for a sentence to open with.

These are proved of opening and folding:
- The tale as it stands is just the sentences that show, once each and in order. A passage that
  isn't hidden is just its own share of them.
- Nothing that you type changes which sentence a number has. Only `open`, `more` and `fold` change
  what's open, and a mistaken command changes nothing.
- Opening a sentence that shows puts its three parts in its place, and leaves the others alone.
  Opening a hidden one also opens the passages around it, and no others. Opening one that's open
  changes nothing.
- `more` opens each sentence that shows in its passage by one level, and leaves the others alone. On
  a hidden passage, it opens what `open` would.
- Opening two sentences in either order gives the same tale.
- A `more` can swap places with an `open` or another `more` if neither passage is inside the other.
  Two `more`s can also swap if neither passage is hidden. Otherwise the depth can differ, since
  `more` goes by what shows at the time.
- Folding a passage brings back its own sentence, and every sentence outside it stays. Opening a
  sentence that shows and then folding it gives the tale that you had.

These are proved of the loans that are found for the whole tale, however it's opened:
- They agree with what's tracked for `facts`. Each runs from a sentence that leaves her holding a
  tool that she didn't have, to the first one that leaves her without it.
- Every such loan is there once, in the order in which they begin, and it ends before that tool is
  lent again.

These are proved of `print short`:
- Of the sentences that show, it chooses every first telling, and no repeated gesture.
- With only those that it chooses, the tracked facts before each one are exactly what they are in
  the full tale, and she ends up crowned, with nothing on loan and nothing left to put right. So if
  a sentence is told while she has a trouble or a remedy, you also hear that come and go.
- A sentence that changes the facts, or is the second part of a trouble that strikes in its first,
  goes only along with the whole of an errand that was found around it. That the errands found are
  just the ones described above is only tested.
- It opens and folds nothing, and doesn't change which passage was opened last.

The proofs start from a command that has been understood, and stop at the list of sentences. They
don't cover running out of memory or stack. The rest is only tested:
- That sentences open into helpers, tools and setbacks. The proofs would allow nothing but gestures.
- That five levels have two or more of each stop's own setbacks and 220 or more different sentences,
  in all 180 plots and in random tales, and that seven have 1,000 with seeds 1, 2 and 17.
- That opening or folding one sentence stays quick, with half a million showing elsewhere.
- Which loans belong to a passage, and what `loans` prints. The model below reads them from the
  words of `facts`.
- Where each errand begins and ends, and that `print short` leaves out every other repeat. Both are
  compared with a slow model, which goes by the sentences' numbers and facts. Also that a hitch holds
  up a return only while she has the tool, and that `print short` prints what it chose in the words,
  order and paragraphs of `print`.
- That no tool changes hands while its price is unpaid or a hitch is holding it up, even in the
  middle of another errand.
- How a line is understood, which passage was opened last, what each command prints, and the page
  layout. Random sessions of mixed commands are compared, reply by reply, with a plain model.
- The wording of `facts`. It's read back by key words, and has to say all that's tracked and nothing
  else, for every place, trouble, tool and trifle, and for random heaps of them.

### How far the checks on the English reach
Nothing about the English is proved. It's tested that it names the right helper, tool and place, that
nobody appears away from home, and that no part reads the same as its whole. An opener's "then",
"just" or "last" mustn't come again in its sentence, an event that's told again has to keep its
words, and a find has to be in the same place folded and open. The tests also have a reader, which
goes by the words and not by the tracked facts. It objects if she:
- searches anywhere that she can't reach from where her journey last left her;
- finds something where an earlier search showed that there was nothing;
- searches the ground or uses her feet while she's aloft, kneeling, lying, crawling or sunk;
- speaks while she can't, looks while she can't see, or does fine work with numb or stuck fingers;
- ties up a hand or a foot in the middle of a gesture, where an errand may follow;
- has dry feet after wetting them, feels pain in numb fingers, is bold while her nerve has failed,
  or is only a miller's daughter once she is queen;
- finds anything while she can't see, except in words that are listed as needing no eyes;
- has anything happen to her apron while the crown is in it, or has the crown seen there.

It reads each passage both folded and open. It covers the first eight levels of seeds 1, 2 and 17,
which have every thief and land, and goes four to seven levels into their journeys, three climbs,
cures of her speech and sight, gifts to creatures and way home from the wizard, and eight into her
crowning. It covers four levels of all 180 choices of a thief and a road. In other tales it digs at
random, up to 52 levels down.
It also reads what `print short` gives, for up to eight full levels of those three seeds, and for
tales that are dug at random.

A place's own setbacks are written to suit any moment there. It's tested that their words name
nothing that the plot changes in that place, such as the millstone or the wizard, by a list that's
kept by hand, and that they call for no power that she may have lost.

The reader only knows the phrases that are listed in src/words/reader.tests. A new way to say that
she climbs, speaks or looks gets past it until that's added. It weighs every mention of a deed, and
takes one as hers if a "she" comes earlier in the sentence, unless it comes straight after a
creature's name or "who". It doesn't check the rest of the sentence in which she loses a power.
Other details, such as how much she has in her hands, aren't checked at all.

## Where things are
- src/events.stet and src/world.stet say what each event needs and changes, and src/unfold.stet how
  it opens. src/powers.stet says what a trouble keeps her from doing.
- src/snags.stet, src/mishaps.stet and src/hitches.stet list the setbacks. src/luck.stet decides
  which kind strikes.
- src/ledger.stet finds the loans that show.
- src/abridge.stet chooses the sentences for `print short`, and src/abridge_proofs.stet shows why
  they hold together. src/errand.stet finds the errands.
- src/tale.stet and src/shape.stet keep what's open, and src/shape_rules.stet states the rules on
  opening and folding.
- src/recovery.stet states the rule on lost powers, and
  src/threads.stet the rules on loans, troubles, trifles and the crown. src/homes.stet has the rule on
  what stays in one place, and src/first_levels.stet the rule on the first five levels.
- src/words/ has the story's English. src/session.stet answers the reader, and
  src/session_model.tests has the model that it's tested against.
