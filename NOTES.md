# Notes

## Open questions about the spec
- **Is the button the bottom?** The spec says that the tale unfolds "down to the finding of a
  button", and also that "any sentence" opens. Here there's no bottom: the great deeds dwindle to
  the finding of buttons, and those sentences open too.
- **Must all three parts be new?** The smallest actions, such as "she counted two", have nothing
  left to split. Here one opens into itself, told again with a word such as "then", and either a
  setback and its cure before it or a gesture on each side of it.
- **Is there one tale, or many?** Here a run with no options always tells the same one, and
  `--seed` picks another that starts from the same sentence.

## Rules that must always hold
1. Any sentence opens into exactly three, which start where it started and end where it ended.
2. However unevenly I open the tale, no sentence contradicts another: what each one needs is true
   by the time that I read it, and the miller's daughter still gets the crown.
3. Anything borrowed is back with its owner before it's next needed, and before the tale ends.
4. The order in which I open sentences makes no difference to the story.
5. Folding a passage gives me back its sentence exactly, and leaves the rest of the tale alone.

## Other rules that a reader would notice
- Opening a sentence that's still hidden opens the passages around it. Opening one that's already
  open shows its three parts, and changes nothing in the tale.
- Folding a passage forgets what was open inside it. Opening it again gives the same sentences.
- With no number, `fold` and `facts` mean the passage that was opened last. After a fold, that's the
  passage around the folded one.
- `facts` opens nothing, and works for a hidden sentence too.
- People stay in their own places. Small creatures turn up anywhere, and lend the same tool many
  times. Trifles such as buttons belong to nobody, and each one that she finds is a new one.
- A setback can come back after it's cured, but never while its remedy is wanted or in use. If every
  setback that would suit is ruled out, the sentence opens with gestures, and a loan costs nothing.
- A mistaken command is explained on standard output, and the session goes on. It ends with exit
  code 0 at `quit` or the end of the input. Nothing is saved.
- Only the machine limits a tale's size. Twelve full levels (531,441 sentences) take about 260 MB,
  and one sentence 30,000 levels down takes about 3 GB. At 100,000 levels the stack runs out, and
  the program stops.
