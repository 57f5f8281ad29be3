# Reviews

## 2027-01-06, after `--lead` (3f5345a)
**No bug found.**

### What was tried
- 30,000 random dialogues through the built program, each on ones, twos and mixed, at nine rates
  and with leads from 0 to 100. They had ties, gaps, sounds that take no time, and two closed
  shapes. Every sheet and warning matched a separate model of the rules in README.md and NOTES.md.
- Odd options, times and text: the ends of each range, `nan`, decimal commas, a byte order mark,
  UTF-16, mixed line ends, comments, and miswritten marks.
- The same content twice, the two files swapped, a file cut short, a link, a pipe, the sheet fed
  back in, and a full disk.
- 400,000 sounds in six patterns, and tables of 400,000 sounds. None took over 1.5 s.

### For the owner to decide
README.md or NOTES.md allows each of these, but they could hurt. The worst come first. All are at
24 fps, with example/shapes.txt unless a table is given, and a `/` stands for a new line.

1. **A slip in the table can lose closures with no warning.** With the table
   `MBP closed: M B P / FV (closed): F V / AI: AA`, the M of
   `0 0.11 AA / 0.11 0.12 M / 0.12 0.2 AA` is on no frame, since "MBP closed" is read as an open
   shape's name. With `MBP (closed): M AI: AA` on one line, the lips are shut on every frame.
   Should such lines get a warning?
2. **If one shape is both `(rest)` and `(closed)`, the lips can stay shut with no warning.** With
   `MBP (rest): sil / MBP (closed): M B P / AI: AA / E: EY`, the dialogue
   `0 0.13 M / 0.13 0.2 AA / 0.22 0.3 B / 0.3 0.4 EY` shows MBP on frames 1 to 8, on twos and on
   mixed. The 20 ms gap gets a drawing, which counts as parting the closures, so the vowel is lost.
   Should that count as running together?
3. **A tiny gap can flash the resting mouth inside a word.** `0 0.12 AA / 0.13 0.3 EY` on twos rests
   on frames 3 and 4, for a gap of 10 ms. Labels placed by hand often have such gaps. Should very
   short ones be ignored?
4. **Two closures with only a brief pause between them become one, with no warning.**
   `0 0.13 M / 0.2 0.33 B` shows MBP on all 8 frames on twos and on mixed, though the pause lasts
   70 ms. Should a pause be kept or warned of, as an open sound is?
5. **"No room" is sometimes said when there's a way.** On twos,
   `0 0.08 N / 0.08 0.09 M / 0.09 0.16 sil / 0.16 0.17 B / 0.17 0.25 OW` leaves out B, because M
   replaces the pause. Replacing N and OW would keep both closures. And of three brief closures
   between the same two drawings, one is left out however long the neighbors are. Both cases warn.
   Should keeping a closure outrank the rules on who gives way?
6. **A lead can drop speech with no warning, unless it's a closure.** `0 0.07 M / 0.07 0.3 AA` with
   `--lead 20`, a slip for 2, prints 8 resting frames and warns only of M. Should a lead that
   empties the sheet get a warning of its own?
