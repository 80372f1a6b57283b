# Notes
README.md explains words such as *errand*, *snag* and *mishap*.

## Rules that must always hold
1. Any sentence opens into exactly three, whatever state she's in. They start where it started and
   end where it ended.
2. However unevenly I open the tale, no sentence contradicts another, and the miller's daughter
   still gets the crown. What each one needs is true by the time that I read it. Going by the
   English, she never does what an earlier sentence has put out of her power or her reach until the
   tale has put that right, and nobody sees what the tale has hidden from them.
3. Anything borrowed is back with its owner before it's next needed, and before the tale ends.
   `loans` agrees with `facts`, and lists each loan that shows once.
4. The order in which I open sentences makes no difference to the story.
5. Folding a passage gives me back its sentence exactly, and leaves the rest of the tale alone.
6. Only opening, `more` and `fold` change what's open, or which passage was opened last.
7. A place's own mishaps and helper turn up only there, and suit any moment in the plot. No
   millstone turns while the wheel is jammed, and the wizard casts nothing once he's a frog.
8. In the first five levels, no setback strikes twice, whatever the seed. The same hitch with two
   different tools or owners counts as two.
9. `print short` gives only sentences that `print` gives, in the same words and order. It keeps
   every first telling, and rules 2 and 3 hold for what it gives, read by itself. Of the repeats, it
   keeps just these:
   - In an errand that has a first telling, even within a smaller errand, the sentences where, by
     `facts`, the trouble strikes and she gets, uses and gives up the remedy, even a trifle. If the
     trouble strikes in the first of three parts, the second stays too, or its retelling if it's open.
   - A sentence that takes her or the crown somewhere new.

## Other rules that a reader would notice

### Commands
- Opening a hidden sentence opens the passages around it. Opening one that's already open shows its
  three parts, and changes nothing in the tale. Folding a passage forgets what was open inside it.
- `more` opens whatever shows at the time, so `1` and then `more` goes deeper than `more` and then `1`.
- With no number, `fold` and `facts` mean the passage that was opened last. After a fold, that's the
  passage around the folded one.
- `facts` works for a hidden sentence too.
- `loans` goes by the sentences that show. A loan runs from the one that leaves her holding the tool
  to the one that leaves her without it. One that's wholly inside an unopened sentence isn't listed,
  and nor is a trifle.
- `loans N` lists each loan that begins, ends or is still running in N, in the order in which they
  begin, with both ends. If N is hidden, it names the sentence that shows in its place.
- Each `print short` starts afresh, and compares the sentences that show, opener and all. It breaks
  paragraphs where `print` does, and wraps what's left of each. One with nothing left goes, along
  with its blank line, and nothing marks a gap.
- Opening or folding one sentence takes about as long however much is open elsewhere.
- A mistaken command is explained on standard output, and the session goes on. It ends with exit
  code 0 at `quit` or the end of the input. Nothing is saved.

### What happens in the tale
- The tale has no bottom. One of the smallest actions opens into itself, told again with an opener
  such as "then", and either a setback and its cure before it or a gesture on each side of it.
- Each of the fourteen places where she stops has four mishaps, and a small helper whose tool cures
  at least one. An entrance keeps them when she passes it on her way out.
- After five `more`s, at least two mishaps have struck in each place where she stops, and at least
  220 of the 243 sentences differ, leaving aside their openers. At seven levels, at least 1,000
  differ with each of seeds 1, 2 and 17.
- Deeper than five levels, about one setback in three is a mishap. A setback can come back after
  it's cured, but never while its remedy is wanted or in use. If every one that would suit is ruled
  out, the sentence opens with gestures, and a loan costs nothing.
- No setback belongs to just one moment in the plot.
- People stay where they live. A small creature with no place of its own turns up anywhere, and a
  creature lends the same tool many times.
- Each trifle that she finds is a new one. She holds any number of things, and never has to put one
  down in so many words.
- A journey may take her through places on the way, such as the bridge or the stair. `facts` names
  them, and what she finds there is hidden there.
- A hiding place is never called empty. She fails there by haste, and may find something later.
- Once the crown is in her apron, nobody sees it until she is in the throne room.

### What keeps her from doing things
- Hiccups, a blush and a lost voice stop her speaking, and she makes signs.
- Hair over her eyes, a cobweb, a shadow and the fog stop her seeing, and the fog blinds only her.
  She then finds things only by touch or by ear, such as burrs on a tool, or a helper who is snoring
  or sighing.
- Numbness and resin keep her fingers from fine work, which is sewing, lacing, fastening, plaiting,
  fiddling and using tweezers. Numb fingers can still pick up a bead or use a feather.
- Other setbacks, such as a runny nose or a speck in one eye, only annoy.
- A gesture or a setback that calls for a power that she has lost doesn't come up until it's back.
- When she leaves the ground or shuts her eyes, she is down again, or has opened them, by the end of
  that sentence. One that sums up a climb, such as "She went up the ladder, and heaved the latch
  open", counts as the whole climb, up and down.
- A gesture takes up its pose only in its last beat, and is over when that ends.

### Wording
- No part reads the same as its whole.
- An opener with "then", "just" or "last" never begins a sentence that has that word again. "Then"
  gives way to "A moment later", "At last" to "Presently", and "Just then" to "As luck would have it".
