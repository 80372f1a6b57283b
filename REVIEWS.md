# Reviews

## 2027-01-08, at f92099c: no bug found

### What was tried
- 400 random sessions of `open`, `more` and `fold` on the built program, over 60 levels deep, with
  1.4 million sentences in all. `list` and `print` agreed, opening in a shuffled order gave the same
  tale, each sentence's `facts` followed on from the last, and `loans` agreed with them.
  `print short` kept every first telling in order, answered the same twice, and left `list` as it was.
- The count of different sentences at five levels, for 5,000 seeds. It was never under 234.
- The fifteen given cases, the largest and smallest seeds, CRLF, a NUL, a 50 MB line, no last newline,
  a terminal, a folder as input, a full disk as output, and the program piped into itself.
- Twelve and fourteen full levels, and one sentence open 10,000 to 1,000,000 levels down. Times and
  memory were in line with README.md, and `print short` cost about what `print` did.
- A reading of all the English in src/words/ against the rules on lost powers and places.

### For the owner to decide
NOTES.md or README.md allows for each of these, so they aren't counted as bugs. The seed is 1 unless
another is given.

1. **`print short` still repeats itself a good deal.** After nine `more`s it keeps 943 repeats in
   5,295 sentences, and says "She threw away what was left of the sprig of mint." 33 times. The
   ticket's complaint was a sentence told 25 times. The open question in NOTES.md gives cures and
   loans as the reason, but a trifle isn't borrowed, and a listener would hear no contradiction if
   she never threw one away. At seven levels, 21 of the 163 kept repeats just leave or discard a
   trifle. Should those go?
2. **`print short` drops some repeats that a told sentence takes for granted.** The ticket asks for
   that, but rule 10 promises that what each sentence needs is true when it's read. That holds of
   the tracked facts, and not always of the words. Should an errand be told whole or not at all?
   - Seven `more`s, at 3.3.2.2.3.2: "She found a sprig of mint under the carpet. She threw away what
     was left of the sprig of mint." She never uses it.
   - Nine `more`s: "The wren parted with the feather, and told her to mind how she used it. She told
     the wren how well the feather had done." It has done nothing.
   - Nine `more`s, at 2.1.1.3.1.2.2.1: she pays the hedgehog a ribbon for a comb, and isn't lent it.
3. **No tale is refused for its size.** Fourteen `more`s took 10 s and 2.6 GB, and each further one
   triples that, so a reader who keeps typing `more` runs the machine out of memory with no warning,
   and loses the session. (That wasn't run to the end.) Opening a number with a million digits
   stops the program with "The recursion is too deep" and exit code 101. Should there be a limit?
4. **The checks on the English know only listed phrases.** These two get past them, though neither
   is a flat contradiction. Should they be reworded?
   - With seed 2 she has "lost sight of her own boots" in the fog (3.1.1.3), and then "found the
     peat-cutter standing on one leg like a heron" (3.1.2.1.1.1).
   - She has "bundled the crown into her apron" (2.3.3.1), and it's still there when "People saw
     what she was carrying" (3.2.3.2).

## 2027-01-08, second review, at 8560896: no bug found

This one looked where the review above didn't. Its four questions are still open.

### What was tried
- 300 random sessions of 60 commands on the built program, against a new model written from README.md
  and NOTES.md. They mixed numbers such as `.2.1`, `fold` and `facts` with no number, hidden passages
  and mistakes. Every reply had the right numbers, and `loans N` agreed with `facts` on 3,201 loans.
- Digging 260 levels toward the most errands at once, with seeds 1, 2 and 17, until `facts` listed
  about 40 things and the sentences opened into gestures. `list` and `print` agreed on the 33,315
  sentences there, and the text stayed within 78 columns.
- The other side of rule 6: that she gropes or makes signs only after the words have taken her sight
  or speech. That held in those tales, and for up to twelve full levels, except in `print short` (5).
- `print short` at five levels, for 1,500 seeds. It never kept a repeat.
- Missing, repeated and malformed options, a byte-order mark, bad UTF-8, and a caller that waits on a
  pipe for each reply.
- Long sessions, and small commands on a large tale (6).

### For the owner to decide
The seed is 1.

5. **`print short` can tell what a setback does to her, and leave out the setback.** After ten
   `more`s it says "She pulled such a pitiful face that the bumblebee trusted her with a honey pot.
   She returned the honey pot, and the bumblebee wished her luck." (from 1.2.2.1.1.2.3.3.2.1). Her
   lost voice and its cure are repeats, so both are gone. At 1.2.1.1.1.1.2.1.2.1 she "groped about"
   with nothing told to blind her. A search by phrases found 57 such sentences among the 148 in which
   she gropes or makes signs, and none at nine levels. It isn't counted as a bug, since nothing is
   contradicted and the ticket asks for repeats to go. But NOTES.md says "If any of a trouble is
   told, from where it strikes to its cure, so are those two sentences", and a reader could take
   that to cover these. Should the setback stay, or should that line say less? This goes with 2.
6. **Opening sentences one by one slows down as the tale grows.** Piping in the 59,049 numbers that
   have ten digits, and then `print`, took 2 min 52 s. Eleven `more`s and `print` took 0.7 s. With
   nine digits it took 16 s, and with eight, 1.4 s. It isn't counted as a bug, since only a script
   would do that, and one `open` takes only about 20 ms even at twelve levels. README.md's figures
   don't mention it. Does it matter?
7. **An opener can clash with the words after it.** Should these be reworded?
   - 2.3.3.3.2.3.3: "At last her road ran down at last to the Grey River."
   - 1.1.3.3.3.2.2: "Then on the whole, she thought that it was."
