# Reviews

## 2027-01-07, after hyphens and commas were accepted
**No bug was found.**

### What was tried
- 204,000 puzzles with 0 to 81 clues came back exactly, with spaces and with mixed separators and
  case. 2,500 of their passwords matched a separate encoder's, and 2,000 `--grid` drawings were read
  back. 100,000 puzzles with one character changed were accepted or refused as a separate checker said.
- 80,000 lines with one to four spare words, and slips costing up to two more than that, got exactly
  the expected answers, notices and refusals. Of 300,000 made-up lines with a good check word, each
  was refused, or gave a puzzle that packs to the same words.
- 80,000 lines with random slips and no hyphen or comma got the same output and messages as from the
  build before that change. Large files took the same time, within the noise.
- 800,000 samples had one solution by a separate solver, and 40,000 of them were checked for spare
  clues. `measure` ran 60 million. A seed gave the same samples on 1, 3 and 4 cores.
- Input from pipes, sockets and a terminal, in pieces of odd sizes with pauses, and from a caller that
  waits for each answer. Byte order marks, CRLF, bytes that aren't text, a file cut short, a 500 MB
  line, and the wrong command's input. Closed, full and briefly failing output, and extreme options.

### For the owner to decide
None of these is counted as a bug, but each could hurt a user. The first two give a wrong puzzle, with
exit code 0.

1. **An extra `babab` gives another puzzle without a word of warning,** for 3,602 of 200,000 samples.
   NOTES.md accepts this. `tijal pajoj luzob bolup sujok bakur bozop zidaf musul zadab dodab` is one.
2. **A hyphen typed for a missed word counts as a dropped word,** as the ticket implies, and a dropped
   word can get past the check word (8 of 200,000 did).
   `zazoz ladil motur - liluk ropoj pifir rukof jafuj robab padas`, where the missed word is `zosak`,
   gives another puzzle in silence. Before the ticket, it was refused for its word 4. Spare words don't
   rule this out once gaps have used them up: `tabar rasid jijas pakif sazit lajif - pupuf mopub jisub x
   plus bimul`, with `pubab` and `mutiz` missed, gives another puzzle and "word 10 is mended to jopim".
3. **Appending to the input file can fill the disk.** After `sample -n 20000 --seed 1 > f`,
   `pack < f >> f` reads its own answers, and answers each blank line with another. It was stopped
   after 3 s and 150 MB, in six runs of six. With 5,000 lines it ended by itself.
4. **A missed `plus` can't be mended,** though README.md says to type `x` for a missed word. Its example
   with `x` for `plus`, and all four spare words right, gets "word 12 isn't one that a password can have".
5. **Notices can be lost without a sign.** With standard error on a full disk, a mended line gives its
   puzzle and exit code 0. Only lost standard output gives 101.
6. **Pasted text may be refused though it looks right.** A no-break space or an en dash doesn't separate
   words. With spare words, an en dash between groups gets "too many words are misheard to mend".

## 2027-01-07, a second look, where the first didn't go
**No bug was found.**

### What was tried
- The plain, release, development and `--no-avx512` builds gave the same answers for 87,000 puzzles,
  with and without spare words, slips and `--grid`. They included 30,000 rearrangements of three very
  hard puzzles, every password of one or two words, and the longest that a search found (15 words).
  Valgrind had no complaint about the release. No build for another kind of machine was run.
- 24 million samples, half of them symmetric, each had one solution by a separate solver, and 2 million
  were checked for spare clues. No solution came twice in a million samples from 206 seeds. `measure`
  agreed with `sample | pack` at counts on each side of a batch's size.
- 1,200 streams on 1, 2 and 4 busy cores, with pauses near the 2 ms wait, non-blocking pipes, a slow
  reader, and the program stopped and continued. Every answer, notice and line number was right and in
  order. Nothing was lost when a reader of either output stalled for 40 s or more.
- A connection reset in mid-line, closed streams, a file size limit, signals, UTF-16, CR line endings,
  and operands that look like options or aren't text.
- About 60 mistakes that a listener might make, each on up to 200,000 samples: one sound always taken
  for another, letters or groups changing places, a password cut short or run into another, and `plus`
  dropped or moved. Only those in 1 below gave another puzzle much more often than README.md's average.

### For the owner to decide
These aren't counted as bugs either. The first three give a wrong puzzle, with exit code 0.

1. **Always taking one vowel for another gives another puzzle about once in 8,000 times,** against
   README.md's average of 27,000 (25 of 199,107 samples, for "o" heard as "u"). Some runs of four such
   slips always cancel in the check word. `tufik sabof sufur sarir babot zupur dasim modor lusur labab
   zamif`, with every `o` typed as `u`, gives another puzzle in silence. Of the consonants tried, "b"
   heard as "p" did nearly as badly (20 of 195,724).
2. **A hyphen inside a word can't be mended any more, and can be mended wrongly** (7 of 200,000, with
   two spare words). NOTES.md says that it splits the word. `faloz sifit porir kimat la-kol rulal luros
   pofim patud kabab disuj plus bijuk baros` gave the right puzzle before the hyphen ticket. Now it gives
   another, with notices for words 5 and 6. With four spare words, all 200,000 such lines were refused.
3. **A password that's cut short or wrapped can give another puzzle,** about once in 30,000 times, since
   there's no least length. `fipor mafok didom jidor rulup`, the first five of twelve words, gives a
   puzzle with 17 clues. So few words are a sign in themselves: no sample had fewer than eight.
4. **After `--` between groups of words, `--grid` is read as a word.** With one to three spare words it's
   then a gap, so `unpack bolud kakoj lafuk -- tufub mitur mifoj jozut rumim sulor fabab kizol plus mobup
   --grid` says "spare word 2 is mended to pomar", and prints the right puzzle without drawing it.
5. **The first review's gap 3 doesn't need a large file.** On one core, `pack < f >> f` with a single
   line in `f` kept adding blank lines until it was stopped after 2 s, in three runs of three.
