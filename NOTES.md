# Notes

## Open questions
- SPEC.md doesn't say whether a puzzle has to have only one solution. It doesn't here: any clues
  that agree with a correct solution are packed, and the password says which solution was meant.
- SPEC.md doesn't say how rare a checksum coincidence has to be. One check word is spent on it, which
  lets through about 1 in 27,000 of the passwords that have several mistakes, on average. Hearing
  every b as p gets past it about 1 time in 5,000, though most of those then spell no puzzle.
- Is it worth losing some old passwords to catch an extra "babab" at the end? That word is 0, so it
  always gets past the check word, and about 1 sample in 55 then unpacks as a different puzzle. It's
  left so, because those words are that puzzle's real password. Spelling a check word of 0 as the
  unused "zuzuz" would catch it, and would lose the 1 in 27,647 old passwords that end in "babab".
- SPEC.md sets no limit on a line of input, and there's none here. A line is held whole, so endless
  input with no line feed runs out of memory. A limit would refuse some very widely spaced lines.

## Rules that must always hold
1. A password gives back exactly the clues and the solution that I packed, however hard the puzzle.
2. A solution that breaks the rules or contradicts its clues is refused, and a correct one never is.
3. If I mishear a password, I'm told so, apart from rare coincidences. One wrong word is always caught.
4. Nothing that I type as a password crashes or hangs the decoder, or gets me a grid that breaks the rules.
5. A password spends nothing on a cell that deduction can fill.
6. Every sample puzzle has exactly one solution.
7. Several thousand puzzles are packed and unpacked in seconds.
8. If my output couldn't be written, I'm told so, even if some lines were refused too.

## Other rules
- A password has no version in it. The deductions, the order of choices, the layout's digits, the
  letters and the checksum are all part of the format, and changing any of them loses old passwords.
- A puzzle has only one password. Case, and the whitespace between words, don't matter.
- On standard input, a line that's blank or refused gets a blank line of output, and the lines after
  it are still converted. The reason for a refusal goes to standard error, with the line's number.
- With `--grid`, each drawing is followed by a blank line.
- If whatever reads the output closes it, as `head` does, the command ends quietly with 141.
- A line of input is answered without waiting for the input to end, so a script can send one and
  read its answer.
- A sample has no clue to spare, or with `--symmetric` no facing pair of clues.
- Without `--seed`, `sample` and `measure` make new puzzles each time. With one, they make the
  same puzzles on any number of cores.
- The times that `measure` reports are the average of the cores that it used.
