# Notes

## Open questions about the spec
- **Is "At last she came over the last hill" one of the clashes?** One case in examples.jsonl still
  has it (3.1.3.3.2 with seed 2), but an opener with "last" should never begin a sentence that has
  that word again. Here that rule wins, so the sentence begins "Presently", unlike that case.
- **Does rule 12 reopen whether the fog blinds the others too?** Here it doesn't, since it was
  settled that the fog blinds only her. So a helper may look her up and down, or read her signs, when
  she can't see her own boots. Otherwise about a dozen sentences would need other words in the fog.

## Rules that must always hold
1. Any sentence opens into exactly three, whatever state she's in. They start where it started and
   end where it ended.
2. However unevenly I open the tale, no sentence contradicts another: what each one needs is true
   by the time that I read it, and the miller's daughter still gets the crown.
3. Anything borrowed is back with its owner before it's next needed, and before the tale ends.
4. The order in which I open sentences makes no difference to the story.
5. Folding a passage gives me back its sentence exactly, and leaves the rest of the tale alone.
6. However unevenly I open the tale, she never does something that an earlier sentence has put out
   of her power or her reach, until the tale has put that right. This goes by the English.
7. A place's own setbacks and helper turn up only there, and never contradict the rest of the tale,
   however unevenly I open it. No millstone turns while the wheel is jammed, and the wizard casts
   nothing once he's a frog.
8. In the first five levels, no setback strikes twice, whatever the seed.
9. `loans` agrees with `facts`: each loan that shows is listed once, and is back before that tool is
   lent again.
10. `print short` gives only sentences that `print` gives, in the same words and order, and never
    leaves out a first telling. Rules 2, 3 and 6 hold for what it gives, read by itself.
11. `print short` opens and folds nothing, and doesn't change which passage was opened last.
12. Nobody sees what the tale has hidden from them.
13. If `print short` tells any of an errand, I hear what went wrong, and how she got, used and gave
    up the remedy.

## Other rules that a reader would notice
- The tale has no bottom. One of the smallest actions opens into itself, told again with a word such
  as "then", and either a setback and its cure before it or a gesture on each side of it.
- An opener with "then", "just" or "last" never begins a sentence that has that word again. "Then"
  gives way to "A moment later", "At last" to "Presently", and "Just then" to "As luck would have
  it". No part reads the same as its whole.
- Each of the fourteen places where she stops has four setbacks of its own, and a small helper
  whose tool cures at least one. An entrance keeps them when she passes it on her way out.
- The same hitch with two different tools or owners counts as two setbacks.
- No setback belongs to just one moment in the plot. A place's own suit any moment there.
- After five `more`s, at least two of its own setbacks have struck in each place where she stops,
  and at least 220 of the 243 sentences differ, leaving aside openers such as "Just then".
- Deeper down, setbacks may recur, and about one in three is the place's own. At seven levels, at
  least 1,000 sentences differ with each of seeds 1, 2 and 17.
- A journey may take her through places on the way, such as the bridge or the stair. `facts` names
  them, and what she finds there is hidden there.
- A hiding place is never called empty. She fails there by haste, and may find something later.
- Hiccups, a blush and a lost voice stop her speaking, and she makes signs. Hair over her eyes, a
  cobweb, a shadow and the fog stop her seeing, and she gropes and listens. Numbness and resin keep
  her fingers from fine work. Other setbacks, such as a runny nose or a speck in one eye, only annoy.
- Fine work is sewing, lacing, fastening, plaiting, fiddling and using tweezers. Numb fingers can
  still pick up a bead or use a feather. The fog blinds only her.
- While she can't see, she finds things only by touch or by ear. That covers burrs on a tool, and a
  helper who is snoring or sighing.
- Once the crown is in her apron, nobody sees it until she is in the throne room.
- She holds any number of things, and never has to put one down in so many words.
- A gesture or a setback that calls for a power that she has lost doesn't come up until it's back.
- When she leaves the ground or shuts her eyes, she is down again, or has opened them, by the end of
  that sentence. A gesture takes up its pose only in its last beat, and is over when that ends.
- A sentence that sums up a climb, such as "She went up the ladder, and heaved the latch open",
  counts as the whole climb, up and down.
- `more` opens whatever shows at the time, so `1` and then `more` goes deeper than `more` and then
  `1`. Each number has the same sentence either way.
- Opening a sentence that's still hidden opens the passages around it. Opening one that's already
  open shows its three parts, and changes nothing in the tale.
- Folding a passage forgets what was open inside it. Opening it again gives the same sentences.
- Opening or folding one sentence takes about as long however much is open elsewhere.
- With no number, `fold` and `facts` mean the passage that was opened last. After a fold, that's the
  passage around the folded one.
- `facts` opens nothing, and works for a hidden sentence too.
- `loans` goes by the sentences that show. A loan runs from the one that leaves her holding the tool
  to the one that leaves her without it. One that's wholly inside an unopened sentence isn't listed,
  and nor is a trifle.
- `loans N` lists each loan that begins, ends or is still running in N, in the order in which they
  begin, with both ends. With no number it means the whole tale. If N is hidden, it names the
  sentence that shows in its place. It opens nothing, and leaves the last opened passage as it was.
- For `print short`, a repeat has exactly the words of an earlier sentence that shows, opener and
  all. Each `print short` starts afresh.
- An errand is a passage in which a trouble strikes, together with the next one, which puts it right.
  Prices and hitches are troubles too. If an errand has a first telling, even within a smaller
  errand, `print short` also tells the sentences where, by `facts`, its trouble strikes, she gets
  the remedy, she cures the trouble, and she gives the remedy up, even if that's a trifle.
- If that trouble strikes in the first of three parts, the second is told too, or its retelling if
  it's open. A sentence that takes her or the crown somewhere new always stays. Every other repeat
  goes, including repeated gestures and errands that are all repeats.
- `print short` breaks paragraphs where `print` does, and wraps what's left of each. One with nothing
  left goes, along with its blank line. Nothing marks a gap.
- People, and each place's own small helper, stay where they live. Other small creatures turn up
  anywhere. A creature lends the same tool many times.
- Trifles such as buttons belong to nobody, and each one that she finds is a new one.
- A setback can come back after it's cured, but never while its remedy is wanted or in use. If every
  setback that would suit is ruled out, the sentence opens with gestures, and a loan costs nothing.
- A mistaken command is explained on standard output, and the session goes on. It ends with exit
  code 0 at `quit` or the end of the input. Nothing is saved.
- No tale is refused for its size, so the program stops if memory or the stack runs out.
