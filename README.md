# A Story Like a Snowflake

This is a terminal program for reading a fairy tale as deeply as you like. The whole story is one
sentence: *The miller's daughter got the crown.* Ask how, and it opens into three. So does each of
those, with helpers, tools and setbacks of its own, down to the finding of a button and beyond. You
can dig anywhere, and print the tale at whatever uneven depth you've reached.

## Running it
Build it with `stet build`, run `tmp/main`, and type the number of a sentence to open it. The
commands can also come from a pipe. These open the whole tale and its third part, and then print it:

    stet build
    printf '0\n3\nprint\n' | tmp/main

The program answers:

    0  The miller's daughter got the crown.

    Type a sentence's number to ask how it happened, or "help" for more.

    0  The miller's daughter got the crown.
      1  The wizard had stolen the crown, so the miller's daughter tracked him to
         his lair.
      2  She proved sharper than the wizard, and left his tower with the crown.
      3  She carried the crown to the city by way of the Grey River, and was made
         queen.

    3  She carried the crown to the city by way of the Grey River, and was made
       queen.
      3.1  She got across the Grey River, though the bridge was down, and came to
           the city gate.
      3.2  She roused the city to let her in, and went on to the throne room.
      3.3  She proved that the crown was the true one, and was crowned with it.

    The wizard had stolen the crown, so the miller's daughter tracked him to his
    lair. She proved sharper than the wizard, and left his tower with the crown.
    She got across the Grey River, though the bridge was down, and came to the
    city gate. She roused the city to let her in, and went on to the throne room.
    She proved that the crown was the true one, and was crowned with it.

To find a button, type `1.2.2.1.2.1.2`. For another tale, give a seed, as in `tmp/main --seed 2`.
The seed is 1 unless you choose one.

| Type | To |
|-|-|
| `2.1`, `21`, `open 2.1` or `how 2.1` | open that sentence into three |
| `.3` | open the third part of the passage that you opened last |
| `more`, `more 2.1` | open every sentence once more, in the whole tale or in one passage |
| `fold 2.1` | fold a passage back into its sentence |
| `facts 2.1` | see what must be true before and after a passage |
| `loans`, `loans 2.1` | see who lent her what and where it's back, in the whole tale or in one passage |
| `list` | see the tale as it stands, with each sentence's number |
| `print` | see the tale as it stands, as prose |
| `print short` | see the same prose without the repeats, except those that the rest depends on |
| `help` or `?` | see the commands |
| `quit` or `q` | leave |

A deep tale says many things more than once. After seven `more`s, `print short` cuts its 2,187
sentences to 1,468. If any of an errand (see below) is new, you still hear what went wrong, and how
she got, used and gave up the remedy.

## A few words
A *passage* is a sentence with all that it opens into. Behind each sentence is an *event*, which
needs and changes a few *facts*: where she is, who has the crown, what she has yet to put right, and
what she has borrowed or found.

- A *trouble* is anything that she has to put right. It's one of the plot's nine great *trials*, the
  *price* that a helper asks for a loan, or a small *setback*.
- There are three kinds of setback. A *snag*, such as hiccups, can strike anywhere. A *mishap*, such
  as a split flour sack at the mill, belongs to one place. A *hitch* holds up a loan or its return.
- A trouble's *remedy* is a helper's tool, or else a *trifle*, which is a thing that belongs to
  nobody, such as a button.
- A *cure* is the passage in which she gets the remedy, uses it and gives it up. An *errand* is the
  passage in which a trouble strikes, together with its cure.
- A *gesture* is an action that changes nothing, such as a nod.
- A *repeat* is a sentence with exactly the words of an earlier one, and any other is a *first
  telling*.

## How large a tale can get
No tale is refused for its size, so the program stops if memory or the stack runs out. These figures
are rough:

| Tale | Command | Time | Memory |
|-|-|-|-|
| Eleven full levels, or 177,147 sentences | piping in the 59,049 numbers, and folding each | 1 s | 30 MB |
| Twelve full levels, or 531,441 sentences | `more` twelve times | 1 s | 290 MB |
| Fifteen full levels, or 14 million sentences | `more` fifteen times, and `loans` | 40 s | 8 GB |
| One sentence open 30,000 levels down | `print`, `print short` or `loans` | up to 4 s | 3 GB |
| One sentence open 100,000 levels down | opening and folding it | 1 s | 30 MB |
| One sentence open 400,000 levels down | opening it | 6 s | 60 MB |

Each `more` triples the memory. What `list`, `print` and `loans` need grows with the square of the
deepest open level, even for `loans` on one small passage, so at 100,000 levels it would be over
30 GB. Opening a sentence two million levels down overflows the stack. `print short` takes about the
same time and memory as `print`.

## What's proved, and what's only tested
The proofs are about the events behind the sentences, and not about their English. They start from a
command that has been understood, and stop short of the printed page. They hold for every seed, at
any depth, as long as memory and the stack last.

- **The tale holds together.** Any sentence opens, and its three parts fit exactly in its place.
  However you open the tale, what each sentence needs is true when you reach it, and she ends up
  wearing the crown.
- **Nothing is left hanging.** She uses a tool or a trifle only while she has it. A tool is back
  before it's lent again, and every loan is back and every trouble cured before she moves on.
- **She does without what she has lost.** While a trouble has taken her speech, her sight or the use
  of her fingers, she makes no gesture and cures no other setback that is listed as needing it.
- **Things stay in their place.** A mishap strikes only where it belongs, and a helper who has a
  home lends a tool only there. No setback strikes twice in the first five levels.
- **Reading doesn't change the story.** Each number always has the same sentence, and two sentences
  can be opened in either order. Opening, `more` and `fold` change only the passage that you name
  and any that hid it. Folding a passage brings back its sentence exactly.
- **`loans` agrees with `facts`.** For the whole tale, it finds each loan that shows once, with its
  true beginning and end.
- **`print short` leaves nothing unexplained.** It chooses every first telling and no repeated
  gesture. The facts before each sentence that it chooses are the same as in the full tale.

The rest is only tested:

- **The English.** The tests have a reader that goes by the words alone, and objects if she speaks
  without a voice, say, or finds something out of her reach. It reads eight levels of three tales,
  four levels of all 180 plots, and deeper passages, some of them chosen at random. It knows only the
  phrases in src/words/reader.tests, so a new way to say a thing can get past it. Some details, such
  as how much she has in her hands, aren't checked at all.
- **That the tale is varied.** The proofs would allow sentences that open into nothing but gestures.
- **Some finer rules.** These include which loans belong to one passage, where an errand begins and
  ends, that `print short` leaves out every other repeat, and that no tool changes hands until its
  price is paid and any hitch is cured.
- **What you type and what you see.** Random sessions are compared, reply by reply, with a plain
  model of the commands and the layout. The wording of `facts` is read back and compared with what's
  tracked.
- **Speed.** Scripts run very wide and very deep tales through the built program.

`stet prove` checks the proofs, and `stet prove --list-claims` lists exactly what they say.
`stet test --scripts` runs the tests.

## Where things are
NOTES.md has the rules that the program must keep. The code is in src/:

- events.stet and world.stet say what each event needs and changes, and unfold.stet says how it opens.
- troubles.stet lists the troubles, with the setbacks in snags.stet, mishaps.stet and hitches.stet.
  luck.stet decides which kind strikes, and powers.stet says what each keeps her from doing.
- tale.stet and shape.stet keep what's open, and session.stet answers the reader.
- ledger.stet finds the loans, errand.stet finds the errands, and abridge.stet chooses the sentences
  for `print short`.
- words/ has the story's English.
- Some files have only proofs. threads.stet is about loans, troubles, trifles and the crown,
  recovery.stet about lost powers, homes.stet about what stays in one place, and first_levels.stet
  about the first five levels. shape_rules.stet is about opening and folding, and abridge_proofs.stet
  about `print short`.
- replies/ has each command's tests, and samples.tests has the helpers that choose tales to test.
  session_model.tests and abridge_model.tests are the slow models.
