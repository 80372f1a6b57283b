# Notes

## Open questions about the spec
- **Does a sentence that sums up a climb leave her up there?** "She went up the ladder, and heaved
  the latch open" (2.1.2.2 with seed 2) has to stay as it is, and doesn't say that she came down.
  Here it counts as the whole climb, up and down, which is how it reads when it's opened. While it's
  folded, she goes on to find mint under the boot scraper (2.1.2.3.1.1.1.2.1). Adding "and came down
  again" to it would settle that.
- **Does "a different order gives the same story" mean the same depth too, with `more`?** Here it
  doesn't. `more` opens whatever shows at the time, so `1` and then `more` goes deeper than `more`
  and then `1`. Each number has the same sentence either way.
- **How fine is the work that numb or stuck fingers can't do?** Here it's sewing, lacing, fastening,
  plaiting, fiddling and using tweezers. She still picks up a bead, and flicks a speck from her eye
  with a feather (1.1.3.3.2.1.3.1.3.2.2). A stricter rule would leave her fewer errands while numb.
- **Does the fog blind the others too?** Here it blinds only her, so a snail looks her up and down
  when she can't see her own boots (3.1.2.2.1.2.1.3.1 with seed 2). Otherwise loans would need other
  words in the fog, and she couldn't make signs there.
- **Does she have to put things down in so many words?** Here she doesn't. She runs errands after
  she has tucked the crown under her arm, and holds any number of tools. Otherwise her hands would
  be tracked, with sentences for setting things down and taking them up.
- **Should a tale that's too big for the machine be refused?** Here there's no limit, so the program
  stops when memory or the stack runs out. Each `more` triples the memory. `print` takes about 20
  seconds and 3 GB once a sentence 30,000 levels down is open, which grows with the square of the
  depth. Opening one 400,000 levels down works, and a million levels down it doesn't.

## Rules that must always hold
1. Any sentence opens into exactly three, whatever state she's in. They start where it started and
   end where it ended.
2. However unevenly I open the tale, no sentence contradicts another: what each one needs is true
   by the time that I read it, and the miller's daughter still gets the crown.
3. Anything borrowed is back with its owner before it's next needed, and before the tale ends.
4. The order in which I open sentences makes no difference to the story.
5. Folding a passage gives me back its sentence exactly, and leaves the rest of the tale alone.
6. However unevenly I open the tale, she never does something that an earlier sentence has put out
   of her power or her reach, until the tale has put that right. This goes by the English.

## Other rules that a reader would notice
- The tale has no bottom. One of the smallest actions opens into itself, told again with a word such
  as "then", and either a setback and its cure before it or a gesture on each side of it.
- A journey may take her through places on the way, such as the bridge or the stair. `facts` names
  them, and what she finds there is hidden there.
- A hiding place is never called empty. She fails there by haste, and may find something later.
- Hiccups, a blush and a lost voice stop her speaking, and she makes signs. Hair over her eyes, a
  cobweb, a shadow and the fog stop her seeing, and she gropes and listens. Numbness and resin keep
  her fingers from fine work. Other setbacks, such as a runny nose or a speck in one eye, only annoy.
- A gesture or a setback that calls for a power that she has lost doesn't come up until it's back.
- When she leaves the ground or shuts her eyes, she is down again, or has opened them, by the end of
  that sentence. A gesture takes up its pose only in its last beat, and is over when that ends.
- Opening a sentence that's still hidden opens the passages around it. Opening one that's already
  open shows its three parts, and changes nothing in the tale.
- Folding a passage forgets what was open inside it. Opening it again gives the same sentences.
- With no number, `fold` and `facts` mean the passage that was opened last. After a fold, that's the
  passage around the folded one.
- `facts` opens nothing, and works for a hidden sentence too.
- People stay in their own places. Small creatures turn up anywhere, and lend the same tool many
  times. Trifles such as buttons belong to nobody, and each one that she finds is a new one.
- A setback can come back after it's cured, but never while its remedy is wanted or in use. If every
  setback that would suit is ruled out, the sentence opens with gestures, and a loan costs nothing.
- A mistaken command is explained on standard output, and the session goes on. It ends with exit
  code 0 at `quit` or the end of the input. Nothing is saved.
- Only the machine limits a tale's size. Twelve full levels (531,441 sentences) take about 260 MB.
  A sentence 100,000 levels down opens and folds in about a second and 30 MB.
