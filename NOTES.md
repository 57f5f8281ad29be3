# Notes

## Open questions
- **May a closure take a neighbor's only drawing?** SPEC.md says that closed lips "have to appear",
  and also to warn "if there's no room". On twos most sounds get just one drawing, so refusing would
  lose many closures. So it may, as a last resort and with a warning, unless that would run two
  closures together.
- **How long is a sheet on twos when the dialogue lasts an odd number of frames?** It's as long as on
  ones, so its last drawing is held for a single frame.
- **Which file formats?** SPEC.md names none. Both files are plain text, as README.md describes.

## Rules that must always hold
1. Every closing of the lips is on my sheet, or I'm warned that it isn't.
2. Borrowing never pushes speech out of sync. The only drawings that change are those given to a
   closure, and each is right where that closure was spoken.
3. The sheet is as long as the dialogue, whatever is borrowed.
4. Every frame has exactly one shape, and it's the resting mouth during silence, unless a closure
   borrowed that frame.
5. On twos, the shape changes only on frames 1, 3, 5 and so on.
6. Borrowing never costs me another closure, and never costs me any other shape without a warning.
