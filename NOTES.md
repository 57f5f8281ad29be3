# Notes

## Rules that must always hold
These are in the animator's words, and hold on ones, twos and mixed unless they name one. With
`--lead N`, every sound and silence in them counts as coming N frames earlier.

1. Every closing of the lips is on my sheet, or I'm warned that it isn't.
2. Borrowing never costs me another closure, and never costs me any other shape without a warning.
3. Borrowing never pushes speech out of sync. On ones and twos, the only drawings that change are
   those given to a closure. Mixed differs from twos in just one frame for each sound brought back.
   Each such drawing or frame is right where its sound was spoken.
4. The sheet is as long as the dialogue, whatever is borrowed and whatever the lead.
5. Every frame has exactly one shape, and it's the resting mouth during silence, unless a closure
   borrowed that frame. On mixed, the closure may pass it on to a sound that's brought back.
6. On twos, the shape changes only on frames 1, 3, 5 and so on.
7. Mixed shows every sound that twos shows, in spoken order, and warns of nothing that it mended.
8. The mouth is as far ahead at the end of a long take as at its start.
9. If the lips open between two closures in my dialogue and my sheet goes straight from one to the
   other, I'm warned, and I never get that warning otherwise.
10. If the resting shape stays on my sheet right through an open sound, beside a pause, and the
    sheet has a frame on each side of that sound, I'm warned that the lips don't open. I never get
    that warning otherwise.
11. Every open sound that takes no time gets a warning.
12. A sound that takes time and misses the next by a microsecond counts as meeting it.

## Other rules
- A line may end with LF, CR LF, CR alone, or a Unicode line end (U+0085, U+2028 or U+2029).
- The frames' own times count to the nearest microsecond too. So at 24 fps, a dialogue that ends at
  0.666667 has 16 frames. A sound that starts at a drawing's middle gets it.
- With a lead, the closing silence is one pause with any silence that's listed last. With none, the
  sheet ends on a listed silence only if that gets the last drawing, and rounding may drop a brief
  one.
- A closure that's over within the lead never borrows, even on mixed. One that takes no time, just
  as the lead ends, falls at the start of frame 1, so it still has to appear.
- An open sound that takes no time gets its warning even within the lead.
- If the lead is as long as the sheet, or longer, the sheet is still printed, with silence on it.
- A warning about several sounds with one shape gives the time and the line of the first.
- A closure that takes no time still has to appear.
- A resting drawing between two closures keeps them from running together, even if it has the same
  shape as they do. An open sound that's lost beside it then gets the warning of rule 10.
- Spare drawings go to closures in the order they're spoken, before anything is replaced.
- On mixed, if the longest open sound between two closures finds no frame, a shorter one isn't
  tried.
- On mixed, a pair counts as on ones if its frames show two sounds, even of one shape. The last
  frame of an odd sheet is no pair.
- A shape may have several lines in the table, and may be `(rest)` on one and `(closed)` on another.
  It can't be `(closed)` on one and unmarked on another, and a sound can't have two shapes.
- A line is refused if it has `closed` or `rest` beside a round or square bracket, in any case, and
  isn't marked so before its colon. Otherwise the mark would be ignored.
- A tab counts as a space after a line's first colon, but a no-break space doesn't. Either one parts
  `closed` from the other words of a name.
- A table with no `(closed)` shape gets a warning. A dialogue that takes no time is refused.
