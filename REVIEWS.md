# Reviews

## 2027-01-09, at ec4223b

I drove the built page in Chromium. "Our Song" is the ticket's: the example, with the bride's own piece
of Opening (12 s), Verse (64 s), Chorus (56 s), Middle (20 s), Last chorus (28 s) and Outro (18 s).

**Tried, with nothing wrong.** 400 random weddings, with one or two pieces, skipped passages and shared
or odd names, have the same starts and repeats as a model that I wrote separately. I also tried the
ticket's cases, odd times, the summary at widths from 300 to 480 px, double clicks, taps straight after
typing, a reload while typing, two tabs, full storage, files that are cut short or out of range, and
undoing a new plan. Sheets with long names, or 30 people and 96 rows, print in full. At the limits a
change took up to 0.6 s. I checked sound only by which stretches are scheduled.

### Bugs

1. **Removing a passage makes the musician's sheet give the wrong place in the track.**
   - Input: begin Our Song at 2:32, open Middle, which is skipped, and choose "Remove this passage".
   - Right: Last chorus is still 2:32 into the song, so the sheet should say so, or the page should
     warn that it won't. The ticket's time is "as on its recording", for a DJ to cue, and README.md
     says of a removal that "The sheets aren't affected".
   - Got: "Begin 2:12.0 into the piece, at Last chorus." A DJ who cues that plays Middle, and she
     reaches the front 20 s before the song ends. A toast gives the new time, but not that it no longer
     matches the track. With a recording loaded the page asks first, and doesn't mention the sheet.
   - Remove Last chorus instead, with no recording, and there's no question or toast. The sheet says
     "Begin 2:32.0 into the piece, at Outro", which is at 3:00.

2. **A recording's first note can be misplaced, and the rehearsal then plays the wrong stretches.**
   - Input: begin Our Song at 2:32, choose each of these recordings of its 198 s, and play from 1:47.0.
   - Right: what's 2:32.0 after the recording's first note (the ticket's case 7), and nothing from
     before "Begin at". That's what happens with 1 s of silence and then an ordinary opening.
   - Got these, with no warning, though the length that's shown is out by as much:

   | The recording | Should play the file from | Played it from |
   |-|-|-|
   | 1 s of silence, and Opening on the right channel alone (the left alone works) | 2:33 | 2:45 |
   | 1 s of silence, and a very soft Opening, at −42 dB | 2:33 | 2:45 |
   | 16 s of silence before the first note | 2:48 | 2:32, which is in the skipped Middle |

3. **Ctrl+Z straight after emptying a field garbles it.** This is minor, and the Undo button works.
   - Input: on the example, with "Begin at" at 0:08, empty the field, press Enter, and then Ctrl+Z.
   - Right: 0:08 comes back (the ticket's case 6).
   - Got: the field reads "0:000:08". On leaving it that's refused, and the plan stays at 0:00. The
     same keys in Priya's "Pause at the front" turn 2 into "22", which is saved on leaving the field.

### For the owner to decide

I tried each of these. All but the last two are gaps that README.md names.

- **"Begin at" refuses a time inside a passage,** even at a phrase. With Our Song typed as one passage
  of nine phrases, "2:32" gets "Try 0:00.0.", and the page doesn't say to mark the passage as two.
- **The two sides of a U can be 1 m apart with no warning,** though the gap is 2.5 m. If the row of
  places runs into the aisle there's a warning, but the plan is still made and printed.
- **A passage that's named like a cue gives two cues with one name.** Rename Bridge "First theme (2nd
  time)", and the musician's sheet has that row twice.
- **Decimal commas can still be read as more phrases.** "7,5,8,5" is four, and "7,5s" is two.
- **Escape drops a finished "Mark by ear"** without asking, and with it a whole song's taps.
- **Her sheet gives two places to begin:** "Begin at 1:47.0, as the break ends… Begin 2:32.0 into the
  piece…". The first is on the sheet's clock, but it has the field's words, so a DJ could cue that. The
  second counts from the first note, so it's out by any silence at the start of the track.
- **Recordings don't follow Undo.** Start a new plan, choose a recording and undo, and the old plan is
  back without its own recordings, and plays the new one.
