# Notes

## Rules that must always hold
1. A password gives back exactly the clues and the solution that I packed, however hard the puzzle.
2. A solution that breaks the rules or contradicts its clues is refused, and a correct one never is.
3. If I mishear a password, I'm told so, apart from rare coincidences. One wrong word is always caught.
4. Nothing that I type as a password crashes or hangs the decoder, or gets me a grid that breaks the rules.
5. A password spends nothing on a cell that deduction can fill.
6. Every sample puzzle has exactly one solution.
7. Several thousand puzzles are packed and unpacked in seconds.
8. If an answer, a notice or a refusal's reason couldn't be written, the exit code tells me so, even if
   some lines were refused too. If an answer was lost, so does a message.
9. If my slips cost no more than the number of spare words, I get exactly the clues and the solution
   that were packed, wherever the slips fall. A gap costs 1 and a wrong word costs 2. With one more
   wrong word than can be mended, I'm always refused. I'm only ever given a puzzle whose own words are
   within that cost of what I typed, and I'm told of every word that was mended.
10. If I type hyphens or commas for the spaces in a line that `pack` printed, I get exactly the same
    puzzle back. But on a line with `plus` and a slip, a dash or a broken word between spaces is
    answered exactly as `x` in its place would be, and rule 9 counts it as that.

## Other rules
- A password has no version in it. The deductions, the order of choices, the layout's digits, the
  letters and the checksum are all part of the format, and changing any of them loses old passwords.
  That's why there's one check word, and why an extra "babab" after it stays a known coincidence.
- Spare words must never change either. Each starts from 1, and for each word of the password, check
  word included, multiplies by M and adds the word's number, modulo 27,647. M is 2, 3, 5 and then 7.
- A puzzle has only one password. Its clues may allow several solutions, and the password says which
  was meant.
- A separator gets no notice, and messages count only the words and gaps. A line that has hyphens or
  commas and no words isn't blank, and is refused with "there are no words".
- A line with `plus` is refused, with what was expected, unless `plus` comes once, with something
  before it and one to four words or gaps after it. One with too many slips is refused even if the
  words before `plus` would unpack alone.
- A notice comes before its line's answer. It counts the place from 1 on its own side of `plus`, and
  gives the word in lowercase.
- With `--grid`, each drawing is followed by a blank line.
- A line of input has no size limit. It's held whole, so endless input with no line feed runs out of
  memory.
- A line of input is answered without waiting for the input to end, so a script can send one and
  read its answer.
- If an input file's last line has no line feed, none is added before answers that are appended to it.
- Unreadable input gives 2 even if its own message can't be written, but 101 if an earlier notice or
  refusal was lost.
- If whatever reads the output closes it, as `head` does, the command ends quietly with 141.
- A sample has no clue to spare, or with `--symmetric` no facing pair of clues.
- Without `--seed`, `sample` and `measure` make new puzzles each time. With one, they make the
  same puzzles on any number of cores.
- The times that `measure` reports are the average of the cores that it used.
