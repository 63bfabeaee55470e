# Down the Aisle

Down the Aisle is a web page that times a wedding procession to its music. It works backward from the
last note, so that the bride reaches the front just as the music ends and nobody ahead of her bunches up.

It's for whoever plans the procession, such as a dressmaker whose client has a long train and six
attendants. They draw the aisle, enter everyone's pace and mark the music. The page picks the repeats and
the start times, and prints one cue sheet for the person at the door and one for the musician.

## Starting it

The page has no server of its own, and keeps your plan in the browser. It's written in Stet, whose pages
are experimental, and has only been tried in Chromium. Run the first of these in the project's folder,
and open the address that it gives.

    stet run --watch    # serves it at http://127.0.0.1:8080, and needs Node 22.15 or later
    stet prove          # proves the claims
    stet test           # runs the tests, some of them in Chromium
    stet release        # writes the site to site/dist

## Planning a procession

The page opens on an example. Change that, or choose **Plan**, and then **Start a new plan**. The summary
at the top follows each change.

1. Under **Aisle**, draw the way from the door to the front, drag its corners, or type its measurements
   in meters or feet.
2. Under **People**, give each person a pace, a train, a pause at the front and a side to turn to.
3. Under **Music**, type the length of each phrase, or tap them in with **Mark by ear**. A passage is a
   run of phrases, and you say which passages may be repeated or left out. You can also begin a long
   piece partway through, or give the last walker a piece of her own.
4. Scrub or play the timeline to rehearse. You see everyone enter, pause and turn aside, and if you've
   chosen a recording, you hear it with the plan's repeats and cuts.
5. Choose **Cue sheets**, and then **Print both sheets**.

### A worked example

In the example, Eleanor follows six attendants down an aisle of 18.5 m, to Canon in D. She enters at
1:05.0, and the music ends at 1:42.0. Suppose that at her fitting she walks more slowly than expected.

1. Under **People**, choose Eleanor. Change her **Pace** from 0.5 to 0.4 m/s, and press Enter. Under the
   field, the page says "46.3 s to the front".
2. Read the summary, which now says "Play First theme twice. Play Famous variation twice. 3 s of music is
   left over, and is heard before the first entry." The first entry is at 0:08.0, the last entry is at
   1:03.7, and the music ends at 1:50.0.
3. Choose **Cue sheets**. The sheet headed "At the door" ends with these rows.

   | Who | Time | Listen for | Send them | Never sooner than | You should see |
   |-|-|-|-|-|-|
   | 6. Wren<br>Flower girl | 0:56.0 | Famous variation (1st time), phrase 2 | As it begins | 3.4 s after Theo | Theo is 6.0 m along |
   | 7. Eleanor<br>Bride | 1:03.7 | Famous variation (1st time), phrase 2 | 7.7 s after it begins | 4.6 s after Wren | Wren is 4.2 m along |

   The sheet headed "For the musician" begins "Begin when the door is ready, and Priya enters after 8 s."
   Its last row has Cadence from 1:36.0, and then "End at 1:50.0, as Eleanor reaches the front".
4. Choose **Print both sheets**.

## What's proved

These are proved for every wedding, at each tenth of a second and in millimeters along the route. The
claims are in site/src/rules, and the rules about music hold for each piece.

Start times are "safe" if they keep the order, the gap and any wait for a clear aisle, as those were
entered. If the last walker has her own music, she also has to find everyone in place. It's proved that
the planner asks for no more than that. The "lead-in" is the music that's wanted before anyone enters,
and a "least wait" is explained under [When someone goes in late](#when-someone-goes-in-late).

| Rule | What's proved | Where |
|-|-|-|
| The agreed order never changes. | People start in the order of the list. Agreeing a new order gives just that order, and never loses anyone. A person can be added, removed or edited, so long as that leaves 1 to 30 people, and the others stay as they were. | party, wedding |
| Spacing is from the end of a train. | From when they enter, everyone is at least the gap that was entered behind the end of every train ahead, until its wearer is in place with it drawn in. Nobody reaches the front while someone or their train is still on it, and each place is at least 0.8 m nearer than those already taken on its side. | wedding, procession, party |
| Corners count. | The aisle's length is the sum of all its legs, each right to the nearest millimeter. The route that's drawn has each corner and the front that far along. | aisle, route |
| Someone can wait for a clear aisle. | By their first step, everyone ahead has left the aisle, and so has every train. That holds them back no longer than it has to. | wedding |
| Going in late is safe. | However late anyone goes in, the starts are still safe if everyone waits their least wait and walks as entered. No least wait holds up people who are on time, and none would be safe if it were a tenth of a second shorter. | procession, planner, wedding |
| Her own music waits for the others. | Everyone ahead is in place, with their train drawn in, by the first piece's last note. She or her piece begins just as the break that was entered ends, and neither of them sooner. | plan, procession, wedding |
| The last walker arrives as the music ends. | At the pace that was entered, their last step down the aisle is on the last note. | wedding |
| Music changes only by whole passages. | Each passage is played as often as its marks allow, unless it's skipped. The plan's phrases are just those plays, in full and in order, with no break from the first note to the ending. | music, planner |
| Nothing before "Begin at" is played. | No skipped passage is in the plan or has a cue for the musician. No stretch that's picked from a recording starts before that time, counted from what the page takes for its first note. | planner, wedding, soundtrack |
| "Begin at" is where a passage begins. | A time is accepted if a passage begins then, and refused otherwise. The passages before that one are skipped. | beginning |
| "Begin at" stays with its passage. | If passages are skipped, it stays at the same passage when any is changed, added or moved, or another is removed. A piece that's played from the top still is after those edits. After "Mark by ear", no new passage begins nearer to its old time. | piece |
| The page says where the playing begins. | If passages are skipped, the summary names the first passage that's played, with its time. If the piece is too short, the warning suggests beginning earlier. With no repeats or cuts, it says to play "the rest" as written if passages are skipped, and "the music" if none is. | summary |
| Her piece's first note is given on the sheet's clock. | The words that open her piece on the musician's sheet begin "Come in at", with the time of its first note, "on this sheet’s clock". | cues |
| Attendants enter as they were asked to. | If phrases were asked for, each attendant enters just as one begins, unless no allowed repeats and safe starts have time for that. Then they're counted in, and there's a warning. If phrases weren't asked for, they're counted in. | planner, wedding, summary |
| No more music is played than is needed. | No shorter choice of repeats has time for the lead-in and safe starts. If the plan has attendants enter on phrases, it's only compared with others that do. | planner |
| Leftover seconds are accounted for. | The lead-in, the leftover and the procession add up to the piece. With those repeats and that way of entering, nobody could safely start later. With two pieces, what plays on once everyone ahead is in place is also left over, and each piece's sentence gives its own seconds. | planner, summary |
| Music is called too short only if it is. | Then every passage that isn't skipped is played as often as it may be, and no repeats and safe starts would miss by less. It has a warning, which with two pieces begins with that piece's sentence. | planner, summary |
| The sheets leave nothing out. | The door has a cue for each person, in order, with their start, their least wait and any wait for a clear aisle or for everyone to be in place. The musician has one for each time through each passage, with its start. The rest of each cue is only tested. | cues, planner |
| A name means one person or one passage. | No two people, and no two passages, are called the same, even in different capitals or different pieces. | numbering, party, names |

The proofs stop at these points.

- Planning is proved to end, and not to panic, given stack for a recursion 17 calls deep. The sheets,
  the drawings and the edits to passages aren't, and their claims say nothing of a call that panics. A
  test makes the cues for a wedding with the longest aisle, walks and music, and the most people.
- The break is proved to be kept only when people go in as planned.
- The proofs measure along the route, and say nothing of the straight line between two people.
- Names are proved to differ. That a cue or a sentence has the right person's or passage's name is only
  tested, and so is how a time is written and what the page shows.
- A place in a piece is proved against the list of passages, and not against the real track.
- The compiler checks that only "Change the order" agrees a new order, and that only the example and
  the blank plan build a party from a list. That the dialog passes on the order that it shows is only
  tested. Undo, another tab and opening a file replace the whole wedding, with its order.

These are checked at run time, whenever one is made or read: that an aisle has no hairpin and doesn't
meet itself, that no two people share an id, that the party and the music are within their limits, and
that "Begin at" leaves at least one passage.

## What's only tested

- Distances are turned into the right positions on the floor. On random aisles with up to ten corners,
  people are drawn where a separate tape puts them, and keep the gap along it.
- People keep apart in a straight line, on random aisles with up to four corners, unless the page warns
  of a crossing. Behind someone who's under way, they keep the whole gap on one leg, and no less than the
  chord around one corner. No two people or trains come within about half the gap or 0.7 m, whichever is
  less.
- The rest of the sheets' words are right, including what the door listens for and when it sends each
  person, and where the musician begins, repeats, cuts and ends. A test follows them as the musician and
  the doorkeeper would, and has to arrive at the plan's starts and ending.
- The door's sheet names no skipped passage, and none is listed as a cut.
- Each control makes the right edit to the passages, which is refused only if it would pass a limit.
  "Begin at" goes to the right passage if its own is removed.
- The page asks or warns before a recording, or the sheet's place in the track, stops lining up with the
  passages.
- A recording's first note is found, and the rehearsal schedules the right stretches of it, with none in
  the break. Recordings load and play without an error.
- Of two equally long arrangements, the one with fewer repeats and cuts is taken.
- The warnings have the right words, and the page has the right figures and drawings.
- What's typed is turned into millimeters and tenths of a second, and "as entered" above means after
  that. It's either used, or refused where that can be seen.
- Saving, files, Undo, Ctrl+Z in a field, dragging and tapping all work as they're described here.
- Each of the example's sheets fits a page, with and without a second piece.

No test checks what comes out of the speakers, or where a printer breaks the pages.

## Rules and limits

### The aisle and the gap

- Around a corner, the gap is measured along the aisle, as a tape on the floor would measure it. So a gap
  of 2.5 m can be 1.8 m across a right angle, 1.2 m across the sharpest corner, and 0.9 m between the two
  sides of a U, with no warning.
- An aisle is refused if it turns by more than about 120° or comes within 0.9 m of itself.
- A crossing is only warned of. If the row of places at the front runs into the aisle, or either of those
  crosses the line that waits straight back from the door, the page and the sheets say so. The plan can
  still walk people into each other there.
- The gap applies between people who turn opposite ways, as if both turned the same way, until the first
  is in place. That can hold a quick walker back, and counts toward "too short".
- The aisle is clear once everyone ahead has finished their pause and drawn their train off it. Someone
  who waits for that still keeps the gap.
- While you draw an aisle, Undo takes back a point. An unfinished drawing is dropped without asking, on
  Escape, on a reload or on going to another screen.

### The people

- Everyone keeps a steady pace, and stops only for their pause. Each side fills from its far end, and
  people draw their trains in when they reach their places. Enter a couple as one person.
- Whoever walks last is timed to the last note and stays at the front, so that cue may be a count into a
  phrase. The others enter as a phrase begins, unless that's turned off.
- The order changes only in "Change the order", and a new person goes just ahead of the last.
- There, and in the passages' "Reorder", a row that's still held when you leave it stays where it's shown,
  and Escape puts it back. A screen reader is told its true place either way, though the list calls both
  "Canceled".

### When someone goes in late

Each person but the first has a least wait, which the door's sheet gives under "Never sooner than". It
counts from when the person just ahead really went in. The door goes by the music, but never sends anyone
sooner than that.

- If the last walker has her own music, the least waits also keep her out until everyone ahead is in
  place. They don't include the break, so both sheets say that it begins only once everyone is in place,
  and keeping it rests on those words.
- Nothing is promised of someone who walks at another pace. For a slow walker, the sheet says to wait for
  "You should see" as well.
- "You should see" doesn't cover a slow walker who pauses. It may only ask that they're at the front, and
  the next person can then arrive while they're still standing there.

### The music

- With one piece, leftover seconds come before the first entry. If it's too short even with every repeat,
  the last walker still arrives on time, the first ones start early, and the page says by how much.
- Each phrase is rounded to a tenth of a second, and that adds up. Sixteen phrases of 3.75 s come to
  60.8 s, and not 60 s.
- A comma separates phrases, though it's a decimal mark in every other field. So a list is refused if
  something between its spaces is two whole numbers joined by one comma, as in "7,5" or "6,5, 8". Write
  "7.5" or "7, 5". Any other comma separates, so "8,8,8" is three phrases, "7,5,8,5" is four and "7,5s"
  is two.
- "Mark by ear" stops at 32 phrases in a passage, without saying why. After 31 taps, "Next phrase" is
  disabled while the stopwatch runs on.
- Escape or a reload drops the taps without asking, even after "Last note".

### When the last walker has their own music

The switch of that name adds a break and a second piece, which is edited as the first is. It's off in the
example and in older plans. The piece belongs to whoever walks last, who's "she" here.

- The first piece is for everyone else, and each enters as late as they can while still being in place by
  its last note. If it's too short, the first ones start early. With nobody ahead of her, it's the
  shortest arrangement that covers its lead-in, which can be none of it.
- The break is from 0 to 120 s, and is silent.
- Her piece is the shortest arrangement that has time for her lead-in and her walk. If it's too short,
  it's all played and she enters sooner into it. If it's shorter than her walk, she enters as the break
  ends, and it begins late enough to end as she arrives.
- Leftover seconds are shown for each piece. They're those between its lead-in and its first entry, and
  those of the first piece that play on once everyone is in place. One piece's leftover never makes up
  for the other's being too short.
- One clock runs from the first piece's first note, and the musician is told when hers begins as "Come in
  at 1:47.0 on this sheet’s clock".
- Turning it off removes her piece and the break without asking. Undo brings them back, though not after
  a reload, and turning it on again starts a new piece. Her recording is kept meanwhile, and isn't played.

### Beginning partway through

Each piece has a "Begin at", which is a time in the piece as written, with every passage once. It's typed
as "2:32", "2:32.0" or "152". It's 0:00 in the example, in older plans and if it's left empty.

- The passages before it are skipped, however they're marked, but stay in the list. The rest is planned
  as usual, and times still count from the first note that's played. The rehearsal plays the recording
  from the same place.
- A time partway through a passage is refused, even at a phrase, and the page gives the times on either
  side of it. To begin there, mark that passage as two, though the page doesn't suggest that. A time at
  or past the end is refused too.
- Unless it's 0:00, the summary and the musician's sheet say where the playing begins, as in "Begin 2:32.0
  into the piece". That's the first passage that's really played, so it's later than "Begin at" if the
  plan leaves that one out. It counts from the piece's first note, so it doesn't allow for any silence at
  the start of the track.
- If the passage at "Begin at" is removed, the piece begins at the next, or else at the last. "Mark by
  ear" still plays the recording from its first note. The page says so whenever an edit gives "Begin at"
  another time, and one Undo takes back both.

### Removing or moving a passage

The page can't know the real track, and finds a place in it by adding up the passages in the list. So once
a passage is removed or moved, the later ones no longer line up with it. The rehearsal then plays the
wrong stretches of a recording, and the sheet's place in the track may be wrong, without the sheet saying
so. Leave skipped passages in the list, and allow a cut with "can be left out".

While a piece has a recording, or its "Begin at" isn't 0:00, the page asks before it removes any passage
but the last, and "Reorder" gives the same warning. One question covers both. If the passages change while
it's asking, none is removed. Nothing warns of a passage that was removed or moved before either applied,
or of lengths that don't match the track.

### Recordings

- Each piece has its own recording, which isn't saved with the plan.
- Recordings don't follow Undo. If you start a new plan, choose a recording and undo, the old plan comes
  back without its own recordings, and plays the new one.
- A recording's first note is the first moment when any channel reaches a hundredth of the loudest sound
  that a file can hold (−40 dB), however far in that is, or else the file's start. It's shown beside the
  recording, and the marks count from it. A very soft opening can count as silence, and a noise before
  the music as its first note. The rehearsal is then out by that much, and skipped music may be heard.
- The rehearsal stops a recording where the marks end. If you tap "Last note" as that note begins, you
  won't hear the final chord.

### Names and labels

- A name that's shared by two people, two passages or two pieces is numbered in their order, as in
  "Verse #2". A piece with no name is "Piece 1" or "Piece 2", and the numbers of unnamed passages run on
  from the first piece.
- A passage that's named like a cue, such as "Theme (2nd time)", can still be mistaken for that cue.
- On the floor plan, the names at the front can overlap, as they do if the aisle runs up the screen.
  Zooming in doesn't part them, but the numbers and colors are still right.
- On the timeline, a passage's name is shortened by whole letters, and left off if there's no room for
  one. On a phone, the names run down their bars.
- A figure stays on one line with its unit in the summary, the warnings and the sheets' sentences.

### Typing, undoing and saving

- The browser keeps one plan, and **Plan** saves it to a file or opens another.
- A field is taken on Enter, or when you leave it, leave the page or print.
- What can't be used is refused, with the reason under its field. If you left the field without pressing
  Enter, and that reason then goes before you've entered anything else there, a message says whose field
  it was, what was typed and why it wasn't used. It stays until you dismiss it or leave the page, and
  isn't printed. If it was leaving the page that took the reason away, it's shown next time.
- In a field, Ctrl+Z undoes your typing while there's any. After a refusal it takes back just what was
  refused, and shows the value that's in use. Otherwise it does what Undo does, and Ctrl+Shift+Z does
  what Redo does.

### How large a plan can be

A plan can have 30 people, and an aisle of 200 m with ten corners. Each piece can have 16 passages of 32
phrases. A passage can be played up to six times, and each piece's marks may allow up to 5,000
arrangements. Skipped passages still count toward those limits. With all of them reached, a change took
about half a second.

## The code

The rules are in site/src/rules, which has no vars or views. Read them in this order.

1. walk, spacing and procession space people out, and music and planner fit them to one piece.
2. piece has a piece as it's entered, and every edit to its passages. Its `WhichPiece` is `:first` or
   `:hers`. plan puts both pieces on one clock, and wedding has all that's entered.
3. saved_wedding has the shape in which a plan is saved, and is the only file that knows it. It's proved
   that a wedding loses nothing by being put in that shape.
4. beginning, phrase_list and units read what's typed. names, summary and cues put the plan into words,
   and crossings finds where the routes meet. scene, shapes and soundtrack say what's drawn and heard.

In site/src, store.stet has the open wedding, sketch.stet an aisle that's being drawn, playhead.stet the
moment on show, and speaker.stet the sound. The tests share helpers.tests.

The views are in site/src/views. The Music tab is music_tab, which has a piece_editor for each piece, and
that has passages and a passage_form. Every edit to the passages goes through passage_edits, and
passage_warnings asks first. Every field that's typed in is a text_box. One that can refuse what's typed
is a `CheckedField`, in fields, and refusal reports a reason that nobody had the chance to read.

The page uses Stet's look, data_table, sortable, zoomable, undo, uploads, icons, dialog, toasts, tabs,
menus, tooltips and shortcuts. It leaves three parts where they might have fitted.

- It has no panes, since the editors need only one width, and go under the floor plan on a phone.
- The aisle's editor isn't zoomable, since a drag and the arrow keys move a corner, and not the picture.
- The lists of people and passages aren't data tables, since their rows open into forms and mustn't be
  sorted.
