# lipsync

lipsync is a command for animators. It reads the timed speech sounds of a line of dialogue, and your
table of which mouth shape goes with each sound. It prints an exposure sheet, which lists the shape
to show on each frame. The lips often close for less than a frame, as for p, b and m, so rounding to
frames would lose that. lipsync borrows time from a neighboring shape to keep it, without moving the
rest of the speech, and warns you if there's no room.

## Try it
Build it with `stet build -o tmp/lipsync`, and then run it on the words "maybe not":

    $ tmp/lipsync example/maybe.txt --shapes example/shapes.txt --fps 24 --on twos
    16 frames at 24 fps, on twos

    Frame   Time  Shape  Sounds
        1  0.000  rest
        2  0.042  rest
        3  0.083  MBP    M
        4  0.125  MBP
        5  0.167  E      EY
        6  0.208  E
        7  0.250  MBP    B (borrowed from E)
        8  0.292  MBP
        9  0.333  E      IY
       10  0.375  E
       11  0.417  etc    N
       12  0.458  etc
       13  0.500  AI     AA
       14  0.542  AI
       15  0.583  AI
       16  0.625  AI

The B lasts only 0.02 s, about half a frame, so it borrows frames 7 and 8 from the vowel before it.

These words are used on the sheet and in the rest of this page:

- A **drawing** is one picture of the mouth, which is held for one frame or for two.
- On **ones**, each frame has its own drawing. On **twos**, each drawing is held for a **pair** of
  frames, so the shape changes only on frames 1, 3, 5 and so on.
- A **closure** is a closing of the lips, for a sound whose shape your table marks `(closed)`.
  Sounds in a row with one shape count as one, so the M and P of "lamp" are a single closure.
- A **pause** is any silence: a gap between sounds, or a sound whose shape is marked `(rest)`.
- An **open sound** is any sound that's neither a closure nor a pause, such as a vowel.

| Option | What it does |
|-|-|
| `--shapes TABLE` | It names your table of shapes, and is required. |
| `--fps RATE` | It sets the frames per second, such as 24 or 23.976, and is required. |
| `--on ones`, `twos` or `mixed` | It sets how long drawings are held. The default is ones. Mixed stays on twos, and goes to ones only where a closure needs the room. |
| `--lead N` | It moves the mouth N frames before the sound is heard. The default is 0. |

## The two files
**The dialogue** has a start, an end and a sound on each line, in order and without overlaps. Times
are in seconds, as in a label track from Audacity. Any gap is silence.

    0.18  0.32  EY
    0.32  0.34  B

**The table** has a shape and its sounds on each line. Mark the shapes where the lips close with
`(closed)`, and the one for silence with `(rest)`. If none is marked so, silence shows as `rest`.

    X (rest): sil sp
    MBP (closed): M B P
    E: EH EY IY

Every sound in the dialogue has to be in the table, in the same case. In both files, a word that
begins with `#` starts a comment.

## How borrowing works
Each drawing shows what's spoken at its middle. A closure that gets no drawing that way takes the
one just before it or just after it:

1. It borrows from a neighbor that has more than one drawing, and tries the earlier neighbor first.
2. If neither has, there's a warning, and it replaces a neighbor's only drawing: a pause if there is
   one, or else the earlier sound. It never replaces a closure, or the drawing beside one.
3. If it can't do that either, it's left out, with a warning. Mixed or ones may make room.

## Mixed
`--on mixed` starts from the sheet on twos, and gives single frames to the sounds that are left out
or replaced there, or that would part two closures. On twos, the first vowel of "baby" gets no
drawing, and the lips stay closed for eight frames. Mixed opens them:

    $ tmp/lipsync example/baby.txt --shapes example/shapes.txt --fps 24 --on mixed
    12 frames at 24 fps, on twos, with 1 pair on ones

    Frame   Time  Shape  Sounds
        1  0.000  MBP    B
        2  0.042  MBP
        3  0.083  MBP
        4  0.125  E      EY (borrowed from MBP)
        5  0.167  MBP    B
        6  0.208  MBP
        7  0.250  MBP
        8  0.292  MBP
        9  0.333  E      IY
       10  0.375  E
       11  0.417  E
       12  0.458  E

There are three rounds, each in spoken order. A sound that gives up a frame always keeps another.

1. A closure that was left out takes the last frame of the sound before it, or the first of the
   sound after it. One that isn't a closure gives first, and otherwise the earlier.
2. A sound or a pause that was replaced shares its drawing with the closure, if that still has both
   frames.
3. Where two closures run together, the longest open sound between them, or the earliest on a tie,
   takes a frame from the one that has more, or from the earlier on a tie.

In rounds 1 and 3, the frame has to be in one of the two drawings whose middles the sound falls
between. The warnings are about what's still wrong afterward, so they may name an even frame.

## Leading the sound
`--lead N` plans the sheet as if every sound and silence came N frames earlier. N is a whole number
from 0 to 100, and 0 by default. Each drawing shows what's spoken N frames after its middle, and
then borrowing and mixed work as above. The sheet's length, its pairs and the Time column stay as
they are, and the heading ends with the lead:

    16 frames at 24 fps, on ones, 2 frames ahead

The last sound is still held to the end of its frame. Then a closing silence fills the end of the
sheet, and gives way like any other pause. A warning gives the line and the time that are in your
file, and the frame that's on the sheet.

Whatever is over within the first N frames is dropped. If that's a closure, you're warned:

    $ tmp/lipsync example/baby.txt --shapes example/shapes.txt --fps 24 --lead 4 > /dev/null
    lipsync: warning: example/baby.txt:2: no room for B at 0s, which the lead puts before frame 1, so it's left out

To keep it, use a smaller lead, or start the recording with some silence.

## Warnings and exit codes
Warnings go to standard error, and the sheet is still printed, with exit code 0. The code is 1 for a
mistake in a file, 2 for a wrong option or an unreadable file, and 3 if the sheet or a warning
can't be written. Warnings about the dialogue come in the order of its lines, after any about the
table. A dialogue that's refused gets only its error.

Besides the warnings above, three tell you that the lips never open. On ones and twos an open sound
never borrows, so a brief one may get no drawing. If the sheet then goes straight from one closure
to another, a warning names the later one and its first frame:

    $ tmp/lipsync example/baby.txt --shapes example/shapes.txt --fps 24 --on twos > /dev/null
    lipsync: warning: example/baby.txt:4: no room to open the lips before B at 0.205s, so two closures run together at frame 5

The two may have different shapes. There's no such warning unless an open sound that takes time lies
between them.

There's another warning where one frame shows a pause, the frame beside it shows another pause or a
closure with the resting shape, and an open sound that takes time was spoken between the two. It
names the first such sound and the later frame:

    lipsync: warning: oh.txt:1: no room for OW at 0.13s, so the lips don't open before frame 5

Each such place gets one, whatever other warnings it has. Any silence is a pause, including the one
that a lead puts at the end. No frame changes for this, even on mixed, but ones may show the sound.

An open sound that ends when it starts, as in a track of point labels, gets its own warning:

    lipsync: warning: points.txt:2: EY at 0.18s takes no time, so it's left out

## Fine points of the files
Times are rounded to the microsecond. If a sound takes time, and then ends one microsecond before or
after the next one starts, it ends at that start. So a script may write each end as its start plus
its duration.

A sound may have a colon, as in `AI: a: A:`, but a shape's name may not. So a line is refused if it
has a second colon, outside any comment, and no space after its first, as in `mouth:AI: AA`.

A line that has no mark, but has the word `closed` in its shape's name, in any case, gets a warning.
These come in the order of their lines, before all others:

    lipsync: warning: shapes.txt:1: MBP closed isn't marked (closed), so its brief sounds won't be kept

## Limits
- Closures choose in turn, and none gives up its choice for the next. So a later one may be left
  out, with a warning, where replacing another sound would have kept both. Of three between the same
  two drawings, one is left out on ones and twos, however long the neighbors are.
- Two microseconds are a gap or an overlap, and so is one after a sound that takes no time. So write
  times with six decimals or more. A sound of one microsecond that's cut short to meet the next
  counts as taking no time.
- Any gap that's left is silence, however short. One of 10 ms inside a word shows a whole resting
  drawing if it falls on that drawing's middle.
- An open sound that takes time, and that rounding drops, gets no warning if a frame beside it shows
  an open sound, or if it lies between a pause and a closure of another shape. Nor does one that
  comes before all that the sheet shows, or after it, since there's no frame on one side.
- A table that's only probably wrong is accepted. `MBP closed: M B P` is still an open shape, though
  it gets a warning. Words are parted by spaces, so `teeth-closed` gets none, and nor does `closed`
  after the colon, or a `rest` with no brackets. `MBP (closed): M AI: AA` is one shape with three
  sounds.
- A colon in a name isn't noticed if a space follows it, so `mouth: AI: AA` is a shape named "mouth"
  with two sounds. Nor is one if it's the only colon on its line, as in `mouth:AI AA`.
- Rounding may drop a brief pause, even one that's listed last, so a sheet may not end at rest.
- A sheet is as long on twos as on ones, so an odd one ends with a drawing of one frame.
- Only the two plain formats above are read.

## What's proved
Stet's prover checks that these hold for every dialogue, rate, lead and table, in any run that
finishes. They don't rule out a crash.

Times count to the nearest microsecond, and sounds in a row with one shape are planned as one. With
a lead, a drawing's "middle" is exactly that many frames later in the dialogue, all through the
take. On mixed, a "drawing" is one on the sheet on twos that it starts from.

**Your files and options**
- Each entry in the dialogue becomes one sound, with its times and its line. Its end moves exactly
  when it takes time and misses the next start by a microsecond, and then it ends at that start. All
  that follows goes by those ends.
- Each sound gets the shape and the mark of its line in the table, and silence gets the shape that's
  marked `(rest)`.
- Once its lines are read, a dialogue is refused exactly when a sound is unknown or starts before
  the one above it ends, or when the whole takes no time or more than 2^56 frames.
- The sheet that's printed has the rate, the `--on` and the lead that were read from the options.

**Length and sync**
- The dialogue ends during the sheet's last frame, whatever is borrowed, and whatever the lead.
- One row is made for each frame, in order, with that frame's shape.
- Unless it's borrowed, a drawing shows what's spoken at its middle, or the resting mouth if that's
  in a gap, however short. A last sound that takes time is held to the end of its frame, and then
  the mouth rests.
- Only a closure that rounding dropped can borrow a drawing, and only the one just before it or
  just after it. So nothing else moves.
- The frames are in spoken order. On twos, frames 1 and 2 are the same, as are 3 and 4, and so on.
- A sound or a pause gets no frame if it starts before the lead ends and doesn't outlast it. With
  no lead, nothing is dropped that way.

**Closures and warnings**
- Every closure is on the sheet, or else it's left out with a warning. Two closures count as on the
  sheet even if the lips don't open between them.
- A closure is left out only if it's over within the lead, or if neither drawing beside it is spare
  once the other closures have borrowed. A drawing is spare if its sound or pause has another.
- Borrowing never erases a closure. If it erases another sound or a pause, there's a warning, and
  that warning is only given for one that's really gone from the sheet.
- Two closures get a warning for running together exactly when they're on neighboring frames, and
  the file has an open sound that takes time between them.
- There's a warning that the lips don't open exactly where a pause is on the frame beside another
  pause or a closure with its shape, and the file has an open sound that takes time between them. It
  has the line of the first such sound.
- Each open sound that takes no time gets a warning.
- The dialogue gets no other warnings. Each names the line of its closure or open sound, and they
  come in the order of the lines. What a warning says, including its time and frame, is only tested.

**Mixed**
- Mixed shows every sound that twos shows, on a sheet of the same length.
- A frame differs from twos only to bring back a sound or a pause that twos lacks. Each gets at most
  one frame, in a pair whose middle it covers, or in the pair just before or just after its start.
- The pairs that are counted as on ones are exactly those that show two sounds.

## What's only tested
- Reading is only tested. That covers the options, lines, words, comments and times, and the name,
  mark and sounds of a table's line. It also covers which tables are refused or get a warning.
- Tests alone show that the command plans from just what it read in the two files, and passes on
  every warning to be printed.
- In borrowing, tests alone show which neighbor gives way, when a shape is replaced, and that a
  closure takes just one drawing. They also show that the last shape is held if the last line takes
  no time.
- On mixed, tests alone show which sounds come back and who gives them a frame, and so that any come
  back at all.
- Tests alone show that a lead's closing silence gives way like any other pause, and that a lead of
  0 changes no sheet or warning.
- Printing is only tested. That covers the heading, the text of each row and warning, that the
  table's warnings come first, writing them all out, and the exit codes.

src/model.tests is a plain model of the sheet and its warnings. Generated dialogues are run through
the whole command and compared with it, with shared shapes, short gaps, listed silences, leads, and
rates such as 23.976. Others have times that fall exactly on frames. Ones and twos are tried at
every whole rate up to 120 fps. The scripts in test/ try three hours of speech, and a full disk.
Printed mixed sheets and their warnings are also checked against those on twos, and sheets with a
lead against those for a dialogue whose times were edited by hand. Ends are also written as start +
duration at six sample rates, and shapes are given generated names, with `closed` or colons in them.

## Working on the code
NOTES.md has the rules that must always hold. To check a change, run `stet prove --thorough` and
then `stet test --thorough --scripts`. A run goes through the modules in src/ in this order:

| Module | What it does |
|-|-|
| main.stet | It reads the options and the files, prints, and chooses the exit code. |
| source.stet, shapes.stet | They split a file into words, and read the table. |
| plan.stet | It joins the next five modules, and its claims state the rules in terms of the file's sounds. |
| dialogue.stet | It reads the sounds, and makes *cues* of them, which are stretches of time with one mouth shape. |
| grid.stet | It turns times into frames and drawings. It counts in *ticks*, which are exact fractions of a frame. |
| rounding.stet | It gives each drawing to the cue at its middle, and handles both ends of a sheet with a lead. |
| sheet.stet | It lends drawings to the closures that rounding dropped. |
| exposure.stet | It gives out single frames on mixed, and finds the openings of the lips that were lost. |
| report.stet | It words the sheet and every warning. |

A module's own tests are beside it, and shorthand.tests reads their short dialogues, such as
"a20 m1". The tests in src/command/ run the whole command, with the helpers in main.tests. There,
against_model.tests and rules.tests check generated dialogues, and the other files mostly have worked
examples, by subject. The model, rules.tests and the claims' spec functions repeat the program's
logic on purpose, so that one slip can't change both.
