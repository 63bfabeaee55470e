# Down the Aisle

A web page that times a wedding procession to its music. It works backward from the last note, so
that the bride reaches the front just as the music ends and nobody ahead of her bunches up. It has no
server. It's written in Stet, whose pages are experimental, and has only been tried in Chromium.

    stet run --watch    # serves it at http://127.0.0.1:8080, and needs Node 22.15 or later
    stet prove          # proves the claims
    stet test           # runs the tests, some of them in Chromium
    stet release        # writes the site to site/dist

## Using it

It opens on an example. Change that, or choose **Plan**, and then **Start a new plan**.

1. **Aisle.** Draw it from the door to the front, drag its corners, or type its measurements, in
   meters or feet. While you draw, Undo takes back a point.
2. **People.** Give each a pace, a train, a pause at the front and a side to turn to.
3. **Music.** Type the lengths of the phrases or tap them in by ear, and say which passages may be
   repeated or left out. If you choose a recording, the rehearsal plays it with those repeats and cuts.
   "Begin at" starts a long piece partway through.
   "The last walker has their own music" adds a break and a second piece, which is edited in the same way.
4. **Scrub or play** the timeline to watch everyone enter, pause and turn aside.
5. **Cue sheets** prints one sheet for the person at the door, and one for the musician.

The browser keeps one plan, and **Plan** saves it to a file or opens another. A recording isn't saved.
A field is taken on Enter, or when you leave it, leave the page or print.

An entry that can't be used is refused, with the reason under its field. If you left the field without
pressing Enter, and that reason then goes before you've entered anything else there, a message says
whose field it was, what was typed and why it wasn't used. It stays until you dismiss it or leave the
page, and isn't printed. If it was leaving the page that took the reason away, it's shown next time.

In a field, Ctrl+Z undoes your typing while there's any. After a refusal it takes back just that entry,
and shows the value that's in use. Otherwise it does what Undo does, and Ctrl+Shift+Z what Redo does.

## When the last walker has their own music

It's off in the example and in older plans. The piece belongs to whoever walks last, who's "she" here.

- **The first piece** is for everyone else. They're all in place by its last note, with their trains
  drawn in, and each enters as late as that allows. If it's too short, the first ones start early. With
  nobody ahead of her, it's the shortest arrangement that covers its lead-in, which can be none of it.
- **The break** is from 0 to 120 s, and is silent. Neither she nor her piece begins until it's over. If
  people are late, both sheets say that it begins only once everyone is in place.
- **Her piece** is the shortest arrangement that has time for her lead-in and her walk, and she reaches
  the front on its last note. If it's too short, it's all played and she enters sooner into it. If it's
  shorter than her walk, she enters as the break ends, and it begins late enough to end as she arrives.
- **Leftover seconds** are shown for each piece: those between its lead-in and its first entry, and
  those of the first piece that play on once everyone is in place. A piece that's too short is named in
  a warning, and the other's leftover never makes up for it.
- **The least waits** also keep her out until everyone ahead is in place. They don't include the break.
- **One clock** runs from the first piece's first note, and the musician is told when hers begins as
  "Come in at 1:47.0 on this sheet’s clock". Each piece has its own recording, its own warnings about
  that, and its own limits on passages and arrangements.
- **Turning it off** removes her piece and the break, and Undo brings them back. Turning it on again
  starts a new piece. Her recording is kept meanwhile, and isn't played.
- **Names.** A piece with no name is "Piece 1" or "Piece 2", and two with the same name are numbered.
  Passages are told apart across both pieces, and the numbers of unnamed ones run on from the first.

## Beginning partway through

Each piece has a "Begin at", which is a time in the piece as written, with every passage once. It's
typed as "2:32", "2:32.0" or "152". It's 0:00 in the example, in older plans and if it's left empty.

- **The passages before it are skipped,** however they're marked. They stay in the list, and aren't
  played, cued or listed as cuts. The rest is planned as usual, and times still count from the first
  note that's played. The rehearsal plays the recording from the same place.
- **It has to be where a passage begins,** since music is only ever shortened by whole passages. A time
  partway through one is refused, even at a phrase, and the page gives the times on either side of it.
  To begin there, mark that passage as two. A time at or past the end is refused too.
- **The summary and the musician's sheet say where the playing begins,** unless it's 0:00. That's the
  first passage that's really played, so it's later than "Begin at" if the plan leaves that one out. If
  the piece is too short, the warning also suggests beginning earlier. With no repeats or cuts, they
  go on "Play the rest as written."
- **The page can't know the real track.** It finds that place by adding up the passages in the list, so
  leave skipped ones there. While "Begin at" isn't 0:00, it asks before removing any passage but the
  last, and "Reorder" gives the same warning. With a recording, one question covers both. If you go
  ahead, the sheet's place may be wrong, and the sheet doesn't say so. Nothing warns of a passage that
  was removed or moved while "Begin at" was 0:00, or of lengths that don't match the track.
- **It stays with its passage** when phrases are changed, or passages are moved or removed. If that
  passage is removed, it goes to the next, or else to the last. After "Mark by ear", which still plays
  the recording from its first note, it goes to the nearest new passage. The page says so whenever one
  of those changes its time, and one Undo takes back both.

## The rules that it keeps

These are proved for every wedding, at each tenth of a second and in millimeters along the route. The
claims are in site/src/rules, and the rules about music hold for each piece.

Start times are "safe" if they keep the order, the gap and any wait for a clear aisle, as those were
entered. If the last walker has her own music, she also has to find everyone in place. It's proved that
the planner asks for no more than that. A "least wait" is the time that the door's sheet gives under
"Never sooner than", and the "lead-in" is the music that's wanted before anyone enters.

| Rule | What's proved | Where |
|-|-|-|
| The agreed order never changes. | People start in the order of the list. Agreeing a new order gives just that order, and never loses anyone. A person can be added, removed or edited, so long as that leaves 1 to 30 people, and the others stay as they were. | party, wedding |
| Spacing is from the end of a train. | From when they enter, everyone is at least the gap that was entered behind the end of every train ahead, until its wearer is in place with it drawn in. Nobody reaches the front while someone or their train is still on it, and each place is at least 0.8 m nearer than those already taken on its side. | wedding, procession, party |
| Corners count. | The aisle's length is the sum of all its legs, each right to the nearest millimeter. The route that's drawn has each corner and the front that far along. | aisle, route |
| Someone can wait for a clear aisle. | By their first step, everyone ahead has left the aisle, and so has every train. That holds them back no longer than it has to. | wedding |
| Going in late is safe. | However late anyone goes in, the starts are still safe if everyone waits their least wait and walks as entered. No least wait holds up people who are on time, and none would be safe if it were a tenth of a second shorter. | procession, planner, wedding |
| Her own music waits for the others. | Everyone ahead is in place, with their train drawn in, by the first piece's last note. She or her piece begins just as the break that was entered ends, and neither of them sooner. | plan, procession, wedding |
| The last walker arrives as the music ends. | At the pace that was entered, their last step down the aisle is on the last note. | wedding |
| Music changes only by whole passages. | Each passage is played as often as its marks allow, unless it's skipped. The plan's phrases are just those plays, in full and in order, with no break from the first note to the ending. | music, planner |
| Nothing before "Begin at" is played. | No skipped passage is in the plan or has a cue for the musician. No stretch that's picked from a recording starts before that time, counted from what the page takes for its first note. | planner, wedding, soundtrack |
| "Begin at" is where a passage begins. | A time is accepted if a passage begins then, and refused otherwise. The passages before that one are skipped. | beginning |
| The page says where the playing begins. | If passages are skipped, the summary names the first passage that's played, with its time. If the piece is too short, the warning suggests beginning earlier. With no repeats or cuts, it says to play "the rest" as written if passages are skipped, and "the music" if none is. | summary |
| Her piece's first note is given on the sheet's clock. | The words that open her piece on the musician's sheet begin "Come in at", with the time of its first note, "on this sheet’s clock". | cues |
| Attendants enter as they were asked to. | If phrases were asked for, each attendant enters just as one begins, unless no allowed repeats and safe starts have time for that. Then they're counted in, and there's a warning. If phrases weren't asked for, they're counted in. | planner, wedding, summary |
| No more music is played than is needed. | No shorter choice of repeats has time for the lead-in and safe starts. If the plan has attendants enter on phrases, it's only compared with others that do. | planner |
| Leftover seconds are accounted for. | The lead-in, the leftover and the procession add up to the piece. With those repeats and that way of entering, nobody could safely start later. With two pieces, what plays on once everyone ahead is in place is also left over, and each piece's sentence gives its own seconds. | planner, summary |
| Music is called too short only if it is. | Then every passage that isn't skipped is played as often as it may be, and no repeats and safe starts would miss by less. It has a warning, which with two pieces begins with that piece's sentence. | planner, summary |
| The sheets leave nothing out. | The door has a cue for each person, in order, with their start, their least wait and any wait for a clear aisle or for everyone to be in place. The musician has one for each time through each passage, with its start. The rest of each cue is only tested. | cues, planner |
| A name means one person or one passage. | No two people, and no two passages, are called the same, even in different capitals or different pieces. | names, party, summary |

Where the proofs stop:

- Planning is proved to end, and not to panic, given stack for a recursion 17 calls deep. The sheets
  and the drawings aren't, and their claims say nothing of a call that panics. A test makes the cues
  for a wedding with the longest aisle, walks and music, and the most people.
- The break is proved to be kept when people go in as planned. If they're late, the least waits only
  keep her out until everyone is in place, and the break rests on the sheets' words.
- The proofs measure along the route, and say nothing of the straight line between two people.
- Names are proved to differ. That a cue or a sentence has the right person's or passage's name is only
  tested, and so is how a time is written and what the page shows. A passage that's named like a cue,
  such as "Theme (2nd time)", can still be mistaken for that cue.
- A place in a piece is found by adding up the passages in the list. Nothing checks that against the
  real track, so "Begin 2:32.0 into the piece" can be wrong once a passage has been removed or moved.
- The compiler checks that only "Change the order" agrees a new order, and that only the example and
  the blank plan build a party from a list. That the dialog passes on the order that it shows is only
  tested. Undo, another tab and opening a file replace the whole wedding, with its order.

These are checked at run time, whenever one is made or read: that an aisle has no hairpin and doesn't
meet itself, that no two people share an id, that the party and the music are within their limits, and
that "Begin at" leaves at least one passage.

These are only tested:

- Turning distances into positions on the floor. On random aisles with up to ten corners, people are
  drawn where a separate tape puts them, and keep the gap along it.
- The straight line between people, on random aisles with up to four corners, unless the page warns of
  a crossing. Behind someone who's under way, it's the whole gap on one leg, and no less than the chord
  around one corner. No two people or trains come within about half the gap or 0.7 m, whichever is less.
- The rest of the sheets' words, including what the door listens for and when it sends each person,
  and where the musician begins, repeats, cuts and ends. A test follows them as the musician and the
  doorkeeper would, and has to arrive at the plan's starts and ending.
- That the rehearsal plays the right stretch of a recording, and finding the recording's first note.
- That the door's sheet names no skipped passage, and that none is listed as a cut.
- That each edit on the page keeps "Begin at" with its passage, and where it goes if that passage is
  removed. Finding it again in a new order or after another is removed, and finding the nearest
  passage after "Mark by ear", are proved.
- Which of two equally long arrangements is taken.
- The wording of the warnings, and every figure and drawing on the page.
- Turning what's typed into millimeters and tenths of a second. "As entered" above means after that.
- That what's typed is used, or refused where it can be seen.
- Asking or warning before a recording, or the sheet's place in the track, stops lining up with the
  passages.
- Saving, undo, Ctrl+Z in a field, files, dragging and tapping.

The tests cover which parts of each recording are scheduled, that none is in the break, and that they
load and play without an error. They measure that each of the example's sheets fits a page, with and
without a second piece. No test checks what comes out of the speakers, or where a printer breaks the pages.

## Where the brief was silent

- **Around a corner, the gap is measured along the aisle,** as a tape on the floor would measure it.
  So a gap of 2.5 m can be 1.8 m across a right angle, 1.2 m across the sharpest corner, and 0.9 m
  between the two sides of a U, with no warning. An aisle is refused if it turns by more than about
  120° or comes within 0.9 m of itself.
- **A crossing is only warned of.** If the row of places at the front runs into the aisle, or either of
  those crosses the line that waits straight back from the door, the page and the sheets say so. The
  plan can still walk people into each other there.
- **The gap applies between people who turn opposite ways,** as if both turned the same way, until the
  first is in place. That can hold a quick walker back, and counts toward "too short".
- **The aisle is clear** once everyone ahead has finished their pause and drawn their train off it.
  Someone who waits for that still keeps the gap.
- **Whoever walks last** is timed to the last note and stays at the front, so that cue may be a count
  into a phrase. The others enter as a phrase begins, unless that's turned off.
- **If someone goes in late,** the door goes by the music, but never sooner than each person's least
  wait, which counts from when the person just ahead really went in. Nothing is promised of someone
  who walks at another pace. For a slow walker, the sheet says to wait for "You should see" as well.
- **Leftover seconds** come before the first entry, if there's one piece. If it's too short even with
  every repeat, the last walker still arrives on time, the first ones start early, and the page says by
  how much.
- **Everyone keeps a steady pace,** and stops only for their pause. Each side fills from its far end,
  and people draw their trains in when they reach their places. Enter a couple as one person.
- **A name that's shared** by two people or two passages is numbered in their order, as in "Verse #2".
- **The marks describe a recording in their order,** from its first note. So once a passage is removed
  or moved, the later ones no longer line up with it, and the rehearsal plays the wrong stretches. The
  way to allow a cut is "can be left out". While a recording is in use, the page asks before it
  removes any passage but the last, and "Reorder" gives the same warning. If the passages change while
  it's asking, none is removed.
- **A recording's first note** is the first moment when any channel reaches a hundredth of the loudest
  sound that a file can hold (−40 dB), however far in that is, or else the file's start. It's shown
  beside the recording. A very soft opening can count as silence, and a noise before the music as its
  first note. The rehearsal is then out by that much, and skipped music may be heard.
- **A comma separates phrases,** though it's a decimal mark in every other field. So a list is refused
  if something between its spaces is two whole numbers joined by one comma, as in "7,5" or "6,5, 8".
  Write "7.5" or "7, 5". "8,8,8" is three phrases.
- **Unfinished drawings and taps are dropped** without asking, on Escape or a reload. A drawing is
  also dropped on going to another screen.
- **The order** changes only in "Change the order". A new person goes just ahead of the last. There
  and in "Reorder", a row that's still held when you leave it stays where it's shown, and Escape puts
  it back. A screen reader is told its true place either way, though the list calls both "Canceled".
- **The limits** are 30 people, an aisle of 200 m with ten corners, and in each piece 16 passages of
  32 phrases. A passage can be played up to six times, and a piece's marks may allow up to 5,000
  arrangements. With all of those at their limits, a change took about half a second.
- **Skipped passages still count** toward a piece's limits on passages and arrangements.
- **On the timeline,** a passage's name is shortened by whole letters, and left off if there's no room
  for one. On a phone, the names run down their bars.
- **A figure stays on one line with its unit** in the summary, the warnings and the sheets' sentences.

## The code

site/src/rules has no vars or views. Read it in this order: walk, spacing, procession, music, planner,
plan, wedding, beginning. store.stet has the saved wedding, sketch.stet an aisle that's being drawn, playhead.stet
the moment on show, and speaker.stet the sound. site/src/views draws them. There, every
field that's typed in is a text_box, and one that can refuse what's typed keeps that in an entry.

It uses Stet's look, data_table, sortable, zoomable, undo, uploads, icons, dialog, toasts, tabs, menus,
tooltips and shortcuts. It leaves these where they might have fitted:

- **panes,** since the editors need only one width, and go under the floor plan on a phone.
- **zoomable in the aisle's editor,** where a drag and the arrow keys move a corner, and not the picture.
- **data_table for the lists of people and passages,** whose rows open into forms and mustn't be sorted.
