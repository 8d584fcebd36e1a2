# Notes

## Open questions
There are none.

## Rules that must always hold
1. A password gives back exactly the clues and the solution that I packed, however hard the puzzle.
2. A solution that breaks the rules or contradicts its clues is refused, and a correct one never is.
3. If I mishear a password, I'm told so, apart from rare coincidences. One wrong word is always caught.
4. Nothing that I type as a password crashes or hangs the decoder, or gets me a grid that breaks the rules.
5. A password spends nothing on a cell that deduction can fill.
6. Every sample puzzle has exactly one solution.
7. Several thousand puzzles are packed and unpacked in seconds.
8. If my output couldn't be written, I'm told so, even if some lines were refused too.
9. If my slips cost no more than the number of spare words, I get exactly the clues and the solution
   that were packed, wherever the slips fall. A gap costs 1 and a wrong word costs 2. With one more
   wrong word than can be mended, I'm always refused, and never given another puzzle.
10. With spare words, I'm only ever given a puzzle whose own words are within that cost of what I
    typed, and I'm told of every word that was mended.
11. Spare words change neither the answers nor the speed of `pack` without `--spare`, or of `unpack`
    without `plus`.
12. If I replace every space in a line that `pack` printed with a hyphen, or with a comma, I get
    exactly the same puzzle back.
13. Accepting hyphens and commas changes neither the answer to a line that has none, nor its speed.
14. On a line with `plus` and a slip, a dash or a broken word between spaces is answered exactly as
    `x` in its place would be.
15. If a notice or a refusal's reason couldn't be written, the exit code tells me so.

## Other rules
- A password has no version in it. The deductions, the order of choices, the layout's digits, the
  letters and the checksum are all part of the format, and changing any of them loses old passwords.
- Spare words must never change either. Each starts from 1, and for each word of the password, check
  word included, multiplies by M and adds the word's number, modulo 27,647. M is 2, 3, 5 and then 7.
- A puzzle has only one password. Case, and the separators around its words, don't matter.
- In `unpack`, a separator is any run of whitespace, hyphens and commas that rule 14 doesn't make a
  gap. It isn't a slip, so it gets no notice, and messages count only the words and gaps.
- Without `plus`, a hyphen or a comma is never a gap, even alone in a missed word's place. That word
  counts as dropped. One inside a word splits it in two, as a space does.
- Rules 9 and 10 count a line's slips once rule 14 has been applied. A line that's exactly a password
  and its spare words, with its dashes as separators, has no slip, whatever they were meant for.
- A line that has hyphens or commas and no words isn't blank. It's refused with "there are no words".
- A puzzle may have several solutions. Any clues that agree with a correct solution are packed, and
  the password says which solution was meant.
- A plain password has one check word, and that's enough. An extra "babab" at its end stays a known
  coincidence, since catching it would lose some old passwords.
- A line of input has no size limit. It's held whole, so endless input with no line feed runs out of
  memory.
- A line with `plus` is refused, with what was expected, unless `plus` comes once, with something
  before it and one to four words after it. Gaps count as words there.
- A line with too many slips is refused even if the words before `plus` would unpack alone.
- Each mended place gets a line on standard error, before its line's answer. It's counted from 1 on
  its own side of `plus`, and the word is in lowercase.
- On standard input, a line that's blank or refused gets a blank line of output, and the lines after
  it are still converted. The reason for a refusal goes to standard error, with the line's number.
- Unreadable input gives 2 even if its own message can't be written, but 101 if an earlier notice or
  refusal was lost.
- If an input file's last line has no line feed, none is added before answers that are appended to it.
- With `--grid`, each drawing is followed by a blank line.
- If whatever reads the output closes it, as `head` does, the command ends quietly with 141.
- A line of input is answered without waiting for the input to end, so a script can send one and
  read its answer.
- A sample has no clue to spare, or with `--symmetric` no facing pair of clues.
- Without `--seed`, `sample` and `measure` make new puzzles each time. With one, they make the
  same puzzles on any number of cores.
- The times that `measure` reports are the average of the cores that it used.
