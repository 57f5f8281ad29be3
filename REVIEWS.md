# Reviews

## 2027-01-06, after `--lead` (3f5345a)
**No bug found.**

### What was tried
- 30,000 random dialogues through the built program, each on ones, twos and mixed, at nine rates
  and with leads from 0 to 100. They had ties, gaps, sounds that take no time, and two closed
  shapes. Every sheet and warning matched a separate model of the rules in README.md and NOTES.md.
- Odd options, times and text: the ends of each range, `nan`, decimal commas, a byte order mark,
  UTF-16, mixed line ends, comments, and miswritten marks.
- The same content twice, the two files swapped, a file cut short, a link, a pipe, the sheet fed
  back in, and a full disk.
- 400,000 sounds in six patterns, and tables of 400,000 sounds. None took over 1.5 s.

### For the owner to decide
README.md or NOTES.md allows each of these, but they could hurt. The worst come first. All are at
24 fps, with example/shapes.txt unless a table is given, and a `/` stands for a new line.

1. **A slip in the table can lose closures with no warning.** With the table
   `MBP closed: M B P / FV (closed): F V / AI: AA`, the M of
   `0 0.11 AA / 0.11 0.12 M / 0.12 0.2 AA` is on no frame, since "MBP closed" is read as an open
   shape's name. With `MBP (closed): M AI: AA` on one line, the lips are shut on every frame.
   Should such lines get a warning?
2. **If one shape is both `(rest)` and `(closed)`, the lips can stay shut with no warning.** With
   `MBP (rest): sil / MBP (closed): M B P / AI: AA / E: EY`, the dialogue
   `0 0.13 M / 0.13 0.2 AA / 0.22 0.3 B / 0.3 0.4 EY` shows MBP on frames 1 to 8, on twos and on
   mixed. The 20 ms gap gets a drawing, which counts as parting the closures, so the vowel is lost.
   Should that count as running together?
3. **A tiny gap can flash the resting mouth inside a word.** `0 0.12 AA / 0.13 0.3 EY` on twos rests
   on frames 3 and 4, for a gap of 10 ms. Labels placed by hand often have such gaps. Should very
   short ones be ignored?
4. **Two closures with only a brief pause between them become one, with no warning.**
   `0 0.13 M / 0.2 0.33 B` shows MBP on all 8 frames on twos and on mixed, though the pause lasts
   70 ms. Should a pause be kept or warned of, as an open sound is?
5. **"No room" is sometimes said when there's a way.** On twos,
   `0 0.08 N / 0.08 0.09 M / 0.09 0.16 sil / 0.16 0.17 B / 0.17 0.25 OW` leaves out B, because M
   replaces the pause. Replacing N and OW would keep both closures. And of three brief closures
   between the same two drawings, one is left out however long the neighbors are. Both cases warn.
   Should keeping a closure outrank the rules on who gives way?
6. **A lead can drop speech with no warning, unless it's a closure.** `0 0.07 M / 0.07 0.3 AA` with
   `--lead 20`, a slip for 2, prints 8 resting frames and warns only of M. Should a lead that
   empties the sheet get a warning of its own?

## 2027-01-06, a second review of the same code (8b921f4)
**One bug found.** Inputs are written as above: 24 fps, example/shapes.txt, and `/` for a new line.

### Bug: noise in a time's last digits can still make an overlap or a gap
A script that writes each end as start + duration leaves noise in about the 17th digit. Such sounds
should meet. NOTES.md compares times to the nearest microsecond, and a test in src/dialogue.tests
says that "noise in a float's last digits makes no gap or overlap". These times are whole samples
of 16 kHz audio, and the end and start in question differ by less than 1e-16 s.

- **A good dialogue is refused.** `0 0.1 AE / 0.1 0.18756250000000002 M / 0.1875625 0.3 IY` should
  print a sheet. It exits with 1: "IY starts at 0.187562s, but the sound before it lasts until
  0.187563s".
- **One closure becomes two.** Take
  `0 0.1 AE / 0.1 0.19393749999999998 M / 0.1939375 0.205 P / 0.205 0.3 IY` on twos. M and P are
  one closure, as in "lamp", so MBP belongs on frames 3 and 4, as it is if M ends at `0.1939375`.
  Instead P borrows from E, and the lips are shut on frames 3 to 6, with no warning.
- **A warning is false.** Change that last line to `0.205 0.28 IY / 0.28 0.33 S`. Twos warns that P
  is left out, and mixed splits a pair for it. Neither happens if M ends at `0.1939375`.

Of 200 random dialogues of 40 sounds written that way at each sample rate, 138 were refused at
16 kHz and 70 at 48 kHz. None was at 22.05 or 44.1 kHz, in steps of 10 ms, or when each end had the
same digits as the next start. The wrong sheet is much rarer, and had to be searched for.

### What was tried
- Times as a script would write them from audio samples, which found the bug.
- Every dialogue of up to four sounds, from four shapes and four lengths, with no shape twice in a
  row and leads of 0 and 1 (60,320), and 10,000 longer ones. Ones, twos and mixed were compared
  with each other, and captions and warnings with the printed rows. No closure went missing
  without a warning, nothing drifted, and each warning named the right frame.
- A pipe that stalls for 70 s on input, output or warnings, non-blocking output, a closed standard
  output, and SIGINT and SIGTERM while reading and while printing. Nothing was cut short silently.
- Audacity's empty and spectral labels, X-SAMPA names, wide and combining letters, control
  characters, a file name that isn't UTF-8, and options given twice.
- 400,000 sounds that are all unknown, all at one instant, or on CR or U+2028 lines (each under
  1 s), and 4,000,000 sounds (9 s and 1.1 GB).

### For the owner to decide
These go on from the six above, which still stand.

7. **Mixed can lose a whole word with no warning.** `0.13 0.205 OW / 0.205 0.33 sil` rests on all 8
   frames on mixed, where ones gives the vowel two frames. NOTES.md allows it, but README.md begins
   by saying that mixed goes to ones "where something would be lost". Should a lost sound that's
   longer than a frame be brought back, or warned of?
8. **A colon in a shape's name can merge shapes with no warning.** With the table
   `MBP (closed): M / mouth:AI: AA / mouth:O: OW / mouth:E: IY`, the dialogue
   `0 0.1 AA / 0.1 0.2 OW / 0.2 0.3 IY` shows one shape, "mouth", on every frame. Should a second
   colon get a warning? It can't just be refused, since `a:` is a sound in X-SAMPA.
9. **Ones can leave out a closure that mixed keeps.** `0 0.02 B / 0.02 0.06 AH / 0.06 0.2 M` loses
   its B on ones, with a warning, while mixed shows all three sounds. Should a neighbor be allowed
   to move by a frame on ones?
10. **A silence listed last doesn't always end the sheet at rest,** as NOTES.md advises that it
    will. `0 0.3 AA / 0.3 0.333 sil` on twos ends with the mouth open and no warning, since rounding
    drops the brief silence. Should a last silence always get a drawing?

## Since these reviews
The owner has answered all ten questions. The bug is fixed, 2, 7 and the missing brackets in 1 now
get a warning, and 8 is refused. The rest stay as they are.
