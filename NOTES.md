# Notes

## Open questions about the spec
- **Is the button the bottom?** The spec says that the tale unfolds "down to the finding of a
  button", and also that "any sentence" opens. Here there's no bottom: the great deeds dwindle to
  the finding of buttons, and those sentences open too.
- **Is there one tale, or many?** Here a run with no options always tells the same one, and
  `--seed` picks another that starts from the same sentence.

## Rules that must always hold
1. Any sentence opens into exactly three, which start where it started and end where it ended.
2. However unevenly I open the tale, no sentence contradicts another: what each one needs is true
   by the time that I read it, and the miller's daughter still gets the crown.
3. Anything borrowed is back with its owner before it's next needed, and before the tale ends.
4. The order in which I open sentences makes no difference to the story.
5. Folding a passage gives me back its sentence exactly, and leaves the rest of the tale alone.
