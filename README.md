# sudospeak
sudospeak lets you read a Sudoku and its solution to someone over the phone. It turns both into a
password of about eleven made-up words, and the listener's copy turns the words back. Build it with
`stet build -o sudospeak`.

## Pack a puzzle, say it and unpack it
Give `pack` the clues and then the solution, with whitespace between them. Each grid is 81 characters
in reading order, with a dot or a 0 for a blank. A solution that breaks the rules or contradicts its
clues is refused.

    $ ./sudospeak pack \
        8..........36......7..9.2...5...7.......457.....1...3...1....68..85...1..9....4.. \
        812753649943682175675491283154237896369845721287169534521974368438526917796318452
    bolud kakoj lafuk tufub mitur mifoj jozut rumim sulor fabab kizol

Read the words aloud. Say the vowels as in "spa", "ski", "go" and "flu".

The listener gives the words to `unpack`, in capitals or not. It prints the two grids on one line, or
draws them if you add `--grid`.

    $ ./sudospeak unpack --grid bolud kakoj lafuk tufub mitur mifoj jozut rumim sulor fabab kizol
    8 . . | . . . | . . .     8 1 2 | 7 5 3 | 6 4 9
    . . 3 | 6 . . | . . .     9 4 3 | 6 8 2 | 1 7 5
    . 7 . | . 9 . | 2 . .     6 7 5 | 4 9 1 | 2 8 3
    ------+-------+------     ------+-------+------
    . 5 . | . . 7 | . . .     1 5 4 | 2 3 7 | 8 9 6
    . . . | . 4 5 | 7 . .     3 6 9 | 8 4 5 | 7 2 1
    . . . | 1 . . | . 3 .     2 8 7 | 1 6 9 | 5 3 4
    ------+-------+------     ------+-------+------
    . . 1 | . . . | . 6 8     5 2 1 | 9 7 4 | 3 6 8
    . . 8 | 5 . . | . 1 .     4 3 8 | 5 2 6 | 9 1 7
    . 9 . | . . . | 4 . .     7 9 6 | 3 1 8 | 4 5 2

The last word is a check on the others. If one is misheard, as "mitur" is here, you're told so.

    $ ./sudospeak unpack bolud kakoj lafuk tufub midur mifoj jozut rumim sulor fabab kizol
    sudospeak: the checksum is wrong, so a word is misheard, missing or out of order

## Spare words
Spare words let the listener put slips right without hearing the password again. `pack --spare N`
adds `plus` and one to four of them, and `unpack` says which words it mended.
**If you miss a word, type something in its place,** such as `x`, or `?` where a shell won't expand
it. A word that's dropped or added can't be mended, and nor can `plus` itself.

    $ ./sudospeak pack --spare 4 \
        8..........36......7..9.2...5...7.......457.....1...3...1....68..85...1..9....4.. \
        812753649943682175675491283154237896369845721287169534521974368438526917796318452
    bolud kakoj lafuk tufub mitur mifoj jozut rumim sulor fabab kizol plus mobup pomar dolum falal

    $ ./sudospeak unpack bolud x lafuk tufub midur mifoj jozut rumim sulor fabab kizol \
        plus mobup x dolum falal
    sudospeak: word 2 is mended to kakoj
    sudospeak: word 5 is mended to mitur
    sudospeak: spare word 2 is mended to pomar
    8..........36......7..9.2...5...7.......457.....1...3...1....68..85...1..9....4.. 812753649943682175675491283154237896369845721287169534521974368438526917796318452

Anything that's typed for a word and isn't one is a gap. A gap costs 1 and a wrong word costs 2, on
either side of `plus`, and N spare words mend a cost of up to N. So four mend two wrong words, or one
and two gaps, or four gaps. A mended line counts as accepted. If no puzzle is that near, the line is
refused with "too many words are misheard to mend". The listener can then ask for more spare words,
up to four, and keep those already heard.

## Mistakes that can get through
**Not every mistake is caught.** One wrong word always is. But with more slips than "What's proved"
covers, or with a word dropped or added, a line can by coincidence give another puzzle. Such mistakes
get past the check word about once in 27,000 times. That's an average, and some do worse. An extra
"babab" at the end always gets past it, and gives a different puzzle about once in 55 times. Hearing
every "o" as "u" gives one roughly once in 10,000 times.

## Dashes and commas
`pack` prints spaces, but `unpack` takes words with spaces, hyphens or commas between them, in any
mix. These lines are all the same password:

    bolud-kakoj-lafuk-tufub-mitur-mifoj-jozut-rumim-sulor-fabab-kizol
    bolud, kakoj, lafuk, tufub, mitur, mifoj, jozut, rumim, sulor, fabab, kizol
    bolud kakoj lafuk - tufub mitur mifoj - jozut rumim sulor - fabab kizol

Several separators in a row count as one, and any before the first word or after the last are
ignored. That goes for `plus` and the spare words too. No other punctuation separates words.

A dash can also stand for a missed word. **On a line with `plus` and any slip, a piece between
whitespace that holds neither a word nor `plus` is one gap,** wherever it stands. So `-`, `---`, `,`,
`la-kol` and `x-x` are one gap each. Other pieces, such as `bolud-x-lafuk` or `kakoj,`, are split at
their hyphens and commas. A line has no slip if, with its hyphens and commas as separators, it's
exactly a password and its spare words. Then they only separate.

A line can't always show what a dash means, so the rule has limits:
- Without `plus`, a hyphen or a comma is never a gap. One in a missed word's place counts as a dropped
  word, and one inside a word splits it in two.
- Beside a slip, a dash between groups of words is an added word. Take those out, and try again.
- A dash needs whitespace around it to be a gap, so `bolud--lafuk` drops a word.
- A line with a dash for a gap could, by coincidence, read as another with no slip. You then get that
  one's puzzle, and no notice. `x` has no such risk.

On `unpack`'s command line, once one operand has been given, an argument of nothing but hyphens is
part of the password, and options after it are still options. Before the first operand, `--` ends the
options. So put `--` first if the password starts with `--` or `---`, or if an operand such as `-bolud`
would be taken for an option.

## Many puzzles at once
With no operands, `pack` and `unpack` convert each line of standard input. Lines with and without
spare words can be mixed. A line that's blank or refused gets a blank line of output, and the lines
after it are still converted. Refusals and notices go to standard error, with the line's number.

`sample` makes up puzzles. With `--symmetric`, their clues look the same after a half turn, as most
setters place them, and that saves about two words.

    ./sudospeak sample -n 1000 --symmetric | ./sudospeak pack | ./sudospeak unpack

`measure` packs and unpacks samples, and reports how long their passwords are. Your times will differ.

    $ ./sudospeak measure --seed 1
    Samples    5,000 from seed 1, and all came back exactly
    Clues      24.4 on average
    Time       9 ms to make, 1 ms to pack, 1 ms to unpack
    Passwords  11.0 words on average, of five letters each
      10 words   317 ###
      11 words 4,570 #####################################
      12 words   113 #

On four cores with AVX-512, 500,000 lines are packed in about 0.1 s and unpacked in as long, and
`measure -n 200000` takes 0.3 s, each in about 4 or 5 MB. With only AVX2 they take 1.8 times as long.
On four cores, 5,000 lines with two wrong words each are mended in about 0.15 s, and 5,000 of the
longest that can't be mended take about 1 s.

If standard input is redirected from a file, only what the file held at the start is converted, so
`pack < f >> f` adds the passwords under their puzzles. **That doesn't hold if some of the file has
been read already,** as in `{ read title; ./sudospeak pack; } < f >> f`, or if it's open for writing
too, as with `<> f`. Then it's read like a pipe, until it ends, and so appending to it can fill the
disk. So can `cat f | ./sudospeak pack >> f`.

## Exit codes
The exit code is 1 if a puzzle or a password was refused, and 2 for a wrong command line or unreadable
input. It's 101 if the output couldn't be written, whatever else went wrong. It's also 101 if a notice
or the reason for a refusal couldn't be written to standard error, though every answer is still
printed.

## How it works
Both sides start from an empty grid, and fill what naked singles, hidden singles and locked
candidates force (src/board.stet). At each stall, the right candidate becomes a digit whose base is
the number of candidates. Those digits and the clues' positions (src/layout.stet) fold into one
integer, which is spelled in base 27,647 (src/words.stet) and followed by a check word
(src/checksum.stet). src/password.stet puts these together, and src/separators.stet splits a line
into words.

That's the plain version, which does one puzzle at a time. It takes a puzzle or a password on the
command line, and lines that come only a few at a time. Everything else goes through the bulk
version in src/bulk/, which gives the same answers for 512 puzzles at once, with one in each bit of
a vector. A line that the bulk version doesn't accept is handed to the plain one, which gives every
refusal (src/answers.stet).

The check word and each spare word (src/spares.stet) give a linear equation in a line's words, and
solving those fills its gaps (src/gaps.stet, src/equations.stet). Wrong words are found by trying each
place, and each pair of places, as gaps (src/slips.stet). src/hearing.stet gathers the words on each
side of `plus`, and src/mending.stet has the rule for dashes and lists the mends. Only the plain
version unpacks a line that has spare words.

## What's proved
These hold for every line that `pack` or `unpack` converts, singly or in bulk.
- Two grids are packed exactly when the solution is full, keeps every clue, and repeats no digit in
  a row, a column or a box. Any other line is refused, unless it's blank.
- Unpacking a line that `pack` printed gives exactly the clues and the solution that went in, however
  hard the puzzle, with or without spare words. Blanks come back as dots. That still holds if you
  replace any of its spaces with hyphens or commas.
- `unpack` splits a line at hyphens, commas and ASCII whitespace, and nowhere else.
- `unpack` only ever gives a puzzle that follows the rules.
- A line without `plus` is only accepted if its words are exactly some puzzle's password, in capitals
  or not, and it gives that puzzle. Any other is refused, unless it's blank.
- A password with no spare words is refused if one word is replaced by any other run of letters but
  `plus`, or if two different neighboring words change places.
- `pack --spare N` gives the same password, then `plus`, then the N words that src/spares.stet defines.
- On a line with `plus` and a slip, a piece with no word and no `plus` in it counts as one gap, in the
  next two rules. With `x` in its place, you get the same puzzle and notices, or both lines are
  refused. A line with no slip is read with its hyphens and commas as separators.
- If `plus` is typed right, and no word is dropped or added, slips that cost no more than the number
  of spare words are mended, wherever they fall. You get exactly the puzzle that was packed. If they
  cost one or two more, as with one wrong word too many, the line is refused.
- A line with `plus` is only accepted if `plus` comes once, with one to four spare words or gaps after
  it. Changing the line into the words of the puzzle that you get costs no more than that number.
  There's a notice for each place that was mended, in order, and for no other.
- Deduction never removes the right candidate, and a password spends nothing on a cell that the rules
  in src/deduction.stet can fill.
- The bulk version gives the plain one's answers, notices and refusals, for both `pack` and `unpack`.
- No bytes can make either version panic or loop forever, short of running out of memory.

One thing is proved of the command itself, in src/main.stet and src/messages.stet: if its standard
output couldn't all be written, or writing a notice or a refusal failed, it returns the exit code 101.
That each notice and refusal is passed on to be written is only tested.

The other proofs start once the input has been split into lines, and stop before anything is printed.
They say nothing about samples or speed. Their claims are in src/answers.stet and src/password.stet,
and the folders named proofs/ have the reasons. They take `pack_singly` and `unpack_singly`, the two
loops that answer each line in turn, as the definition of what's right. They also rely on three facts
that the build checks by trying every case: the bulk decoder's floats give exact answers, the
equations can fill any five gaps, and the table of inverses that solves them is right.

## What's checked at run time
`measure` unpacks every sample's password from its text, and panics if the two puzzles differ.

## What's only tested
- The command line is read correctly, the input is split into lines, and the answers are printed in
  order. The wording of refusals and the other exit codes are only tested too.
- Nothing that's added to the input file after the start is converted.
- A `--grid` drawing shows its puzzle's digits, and a notice shows its mend's place and word. It's
  only proved that they're made from the right puzzle and the right mend.
- A refusal gives the same reason and the same word's number, whichever separators were typed.
- Old passwords still work. The claims share the letters and the checksum's constants with the code,
  so a change of format could pass them. src/golden/passwords.txt pins passwords with every number
  of clues from 0 to 81, in both directions, singly and in bulk.
- Spare words stay as they are. The claims share their multipliers with the code too, so
  test/formats.sh pins those of 20,000 passwords.
- The rules in src/deduction.stet are the usual singles and locked candidates. The engine is compared
  with a slow and obvious version of those.
- The bulk version converts ordinary lines itself, and doesn't leave them to the slower plain one.
- Swaps of distant words are caught. So are dropped and doubled words, apart from the coincidences in
  "Mistakes that can get through".
- A sample follows the rules and has exactly one solution, by a separate solver's count. The bulk
  version makes the same samples for a seed as the plain one.
- 5,000 samples are made, packed and unpacked in seconds, and average under 11.5 words. As many
  lines are mended in seconds, or unpacked with hyphens or commas, and a line of a million words or
  gaps is refused.
