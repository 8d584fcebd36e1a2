# Reviews

## 2027-01-07, after hyphens and commas were accepted
**No bug was found.**

### What was tried
- 204,000 puzzles with 0 to 81 clues came back exactly, with spaces and with mixed separators and
  case. 2,500 of their passwords matched a separate encoder's, and 2,000 `--grid` drawings were read
  back. 100,000 puzzles with one character changed were accepted or refused as a separate checker said.
- 80,000 lines with one to four spare words, and slips costing up to two more than that, got exactly
  the expected answers, notices and refusals. Of 300,000 made-up lines with a good check word, each
  was refused, or gave a puzzle that packs to the same words.
- 80,000 lines with random slips and no hyphen or comma got the same output and messages as from the
  build before that change. Large files took the same time, within the noise.
- 800,000 samples had one solution by a separate solver, and 40,000 of them were checked for spare
  clues. `measure` ran 60 million. A seed gave the same samples on 1, 3 and 4 cores.
- Input from pipes, sockets and a terminal, in pieces of odd sizes with pauses, and from a caller that
  waits for each answer. Byte order marks, CRLF, bytes that aren't text, a file cut short, a 500 MB
  line, and the wrong command's input. Closed, full and briefly failing output, and extreme options.

### For the owner to decide
None of these is counted as a bug, but each could hurt a user. The first two give a wrong puzzle, with
exit code 0.

1. **An extra `babab` gives another puzzle without a word of warning,** for 3,602 of 200,000 samples.
   NOTES.md accepts this. `tijal pajoj luzob bolup sujok bakur bozop zidaf musul zadab dodab` is one.
2. **A hyphen typed for a missed word counts as a dropped word,** as the ticket implies, and a dropped
   word can get past the check word (8 of 200,000 did).
   `zazoz ladil motur - liluk ropoj pifir rukof jafuj robab padas`, where the missed word is `zosak`,
   gives another puzzle in silence. Before the ticket, it was refused for its word 4. Spare words don't
   rule this out once gaps have used them up: `tabar rasid jijas pakif sazit lajif - pupuf mopub jisub x
   plus bimul`, with `pubab` and `mutiz` missed, gives another puzzle and "word 10 is mended to jopim".
3. **Appending to the input file can fill the disk.** After `sample -n 20000 --seed 1 > f`,
   `pack < f >> f` reads its own answers, and answers each blank line with another. It was stopped
   after 3 s and 150 MB, in six runs of six. With 5,000 lines it ended by itself.
4. **A missed `plus` can't be mended,** though README.md says to type `x` for a missed word. Its example
   with `x` for `plus`, and all four spare words right, gets "word 12 isn't one that a password can have".
5. **Notices can be lost without a sign.** With standard error on a full disk, a mended line gives its
   puzzle and exit code 0. Only lost standard output gives 101.
6. **Pasted text may be refused though it looks right.** A no-break space or an en dash doesn't separate
   words. With spare words, an en dash between groups gets "too many words are misheard to mend".
