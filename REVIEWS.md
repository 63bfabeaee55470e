# Reviews

## 2027-01-09, at ec4223b

I drove the built page in Chromium. "Our Song" is the ticket's: the example, with the bride's own piece
of Opening (12 s), Verse (64 s), Chorus (56 s), Middle (20 s), Last chorus (28 s) and Outro (18 s).

**Tried, with nothing wrong.** 400 random weddings, with one or two pieces, skipped passages and shared
or odd names, have the same starts and repeats as a model that I wrote separately. I also tried the
ticket's cases, odd times, the summary at widths from 300 to 480 px, double clicks, taps straight after
typing, a reload while typing, two tabs, full storage, files that are cut short or out of range, and
undoing a new plan. Sheets with long names, or 30 people and 96 rows, print in full. At the limits a
change took up to 0.6 s. I checked sound only by which stretches are scheduled.

### Bugs

1. **Removing a passage makes the musician's sheet give the wrong place in the track.**
   - Input: begin Our Song at 2:32, open Middle, which is skipped, and choose "Remove this passage".
   - Right: Last chorus is still 2:32 into the song, so the sheet should say so, or the page should
     warn that it won't. The ticket's time is "as on its recording", for a DJ to cue, and README.md
     says of a removal that "The sheets aren't affected".
   - Got: "Begin 2:12.0 into the piece, at Last chorus." A DJ who cues that plays Middle, and she
     reaches the front 20 s before the song ends. A toast gives the new time, but not that it no longer
     matches the track. With a recording loaded the page asks first, and doesn't mention the sheet.
   - Remove Last chorus instead, with no recording, and there's no question or toast. The sheet says
     "Begin 2:32.0 into the piece, at Outro", which is at 3:00.

2. **A recording's first note can be misplaced, and the rehearsal then plays the wrong stretches.**
   - Input: begin Our Song at 2:32, choose each of these recordings of its 198 s, and play from 1:47.0.
   - Right: what's 2:32.0 after the recording's first note (the ticket's case 7), and nothing from
     before "Begin at". That's what happens with 1 s of silence and then an ordinary opening.
   - Got these, with no warning, though the length that's shown is out by as much:

   | The recording | Should play the file from | Played it from |
   |-|-|-|
   | 1 s of silence, and Opening on the right channel alone (the left alone works) | 2:33 | 2:45 |
   | 1 s of silence, and a very soft Opening, at −42 dB | 2:33 | 2:45 |
   | 16 s of silence before the first note | 2:48 | 2:32, which is in the skipped Middle |

3. **Ctrl+Z straight after emptying a field garbles it.** This is minor, and the Undo button works.
   - Input: on the example, with "Begin at" at 0:08, empty the field, press Enter, and then Ctrl+Z.
   - Right: 0:08 comes back (the ticket's case 6).
   - Got: the field reads "0:000:08". On leaving it that's refused, and the plan stays at 0:00. The
     same keys in Priya's "Pause at the front" turn 2 into "22", which is saved on leaving the field.

### For the owner to decide

I tried each of these. All but the last two are gaps that README.md names.

- **"Begin at" refuses a time inside a passage,** even at a phrase. With Our Song typed as one passage
  of nine phrases, "2:32" gets "Try 0:00.0.", and the page doesn't say to mark the passage as two.
- **The two sides of a U can be 1 m apart with no warning,** though the gap is 2.5 m. If the row of
  places runs into the aisle there's a warning, but the plan is still made and printed.
- **A passage that's named like a cue gives two cues with one name.** Rename Bridge "First theme (2nd
  time)", and the musician's sheet has that row twice.
- **Decimal commas can still be read as more phrases.** "7,5,8,5" is four, and "7,5s" is two.
- **Escape drops a finished "Mark by ear"** without asking, and with it a whole song's taps.
- **Her sheet gives two places to begin:** "Begin at 1:47.0, as the break ends… Begin 2:32.0 into the
  piece…". The first is on the sheet's clock, but it has the field's words, so a DJ could cue that. The
  second counts from the first note, so it's out by any silence at the start of the track.
- **Recordings don't follow Undo.** Start a new plan, choose a recording and undo, and the old plan is
  back without its own recordings, and plays the new one.

## 2027-01-09, second review, at 52d701a

I drove the built page in Chromium by mouse, keys and touch, and looked where the first review hadn't.

**Tried, with nothing wrong.** I drew, dragged and measured aisles, entered feet and odd names, and
opened a damaged save. Sheets print properly in dark mode, from a phone's width, under a dialog or a
toast, and in the middle of typing. With a rising tone as the recording, the audio that's produced stays
within 0.2 s of the clock through a repeat, "Begin at", muting and a change while playing, and the break
is silent. About 3,700 random clicks, drags and entries gave no panic, and after each run of 120, Undo
led back to the example and a reload gave the same plan.

### Bugs

1. **An entry that's refused is dropped with no message, if the next click closes its form.**
   - Input: on the example, open Maya, type "300 cm" as her Train, and click Theo without pressing Enter.
   - Right: the page says that it wasn't used, as it does after Enter ("Enter 0 to 10 m."). README.md
     says that a field is taken when you leave it, and the ticket that a time is "refused with the reason".
   - Got: Theo's form opens, and no message is left anywhere, even on opening Maya again. Her train is
     still 0.9 m, so Theo enters at 0:48.0, where a train of 3 m has him at 0:56.0.
   - These go the same way:

   | Typed | Then clicked | Got, with no message |
   |-|-|-|
   | "2:30" in Our Song's "Begin at" | Cue sheets | Sheets for the whole song, with Eleanor at 4:28.0 |
   | "8 s, 8 s, 6.5 s" as Intro's phrases | First theme | The list is lost, and Intro is still one phrase of 8 s |
   | "90 cm" as a new person's Train | Add a person | They have no train |

2. **"Agree this order" can keep the old order while it shows a new one.**
   - Input: on the example, choose "Change the order", click the handle beside Wren, and press the up
     arrow. The list now shows Wren ahead of Theo. Click "Agree this order".
   - Right: Wren walks before Theo, or the dialog stays open. README.md says that the dialog passes on
     the order that it shows.
   - Got: the dialog closes with no message, and Theo still walks before Wren. Picking her up with Space
     does the same, and so does "Keep this order" for passages. Dragging works.

3. **The names at the front can't be read if the aisle runs up the screen.** This is minor.
   - Input: on the example, draw a straight aisle of 15 m from the bottom to the top, and scrub to the end.
   - Right: each name can be read, as it can when the aisle runs across the screen.
   - Got: all seven are drawn over one another on one line, and only "Eleanor" is legible. They still
     overlap after zooming in. The numbers and colors are right.

### For the owner to decide

README.md names the first two, and gives the limit behind the third.

- **Turning off her own music deletes her piece without asking.** Turn it off to compare, and on again,
  and Our Song's six passages have become one unnamed one. After a reload, Undo can't bring them back.
- **"You should see" doesn't cover a slow walker who pauses.** With Maya's pause at 30 s, Theo's cue is
  "41.8 s after Maya" and "Maya is at the front". If she takes 11 s longer than planned, both are met as
  she arrives, and he's at the front 25 s later, while she's still standing there.
- **"Mark by ear" stops taking phrases without saying why.** After 31 taps in one passage, "Next phrase"
  is disabled while the stopwatch runs on.
- **The rehearsal cuts a recording off where the marks end.** Someone who taps "Last note" as that note
  begins never hears the final chord.
- **Each phrase is rounded to a tenth of a second, and that adds up.** Sixteen phrases of 3.75 s come to
  60.8 s, and not 60 s.
