# Down the Aisle

A web page that times a wedding procession to its music. It works backward from the last note, so
that the bride reaches the front just as the music ends and nobody ahead of her bunches up. It has no
server. It's written in Stet, whose pages are experimental, and has only been tried in Chromium.

    stet run --watch    # serves it at http://127.0.0.1:8080, and needs Node 22.15 or later
    stet prove          # proves the claims
    stet test           # runs the tests, some of them in Chromium
    stet release        # writes the site to site/dist

## Using it

It opens on an example. Change that, or choose **Plan**, and then **Start a new plan**.

1. **Aisle.** Draw it from the door to the front, drag its corners, or type its measurements, in
   meters or feet.
2. **People.** Give each a pace, a train, a pause at the front and a side to turn to.
3. **Music.** Type the lengths of the phrases or tap them in by ear, and say which passages may be
   repeated or left out. If you choose a recording, the rehearsal plays it with those repeats and cuts.
4. **Scrub or play** the timeline to watch everyone enter, pause and turn aside.
5. **Cue sheets** prints one sheet for the person at the door, and one for the musician.

The browser keeps one plan, and **Plan** saves it to a file or opens another. A recording isn't saved.

## The rules that it keeps

These are proved for every plan, in tenths of a second and in millimeters along the route. The claims
are in site/src/rules, and say nothing of a call that panics.

| Rule | What's proved | Where |
|-|-|-|
| The agreed order never changes. | People start in the order of the list. Adding, removing or editing a person leaves the others in order, and agreeing a new order loses nobody. | party, procession |
| Spacing is from the end of a train. | From when they enter, everyone is at least the gap behind the end of every train ahead, until its wearer is in place with it drawn in. Nobody reaches the front while someone or their train is still on it. | spacing, procession |
| The last walker arrives as the music ends. | Their start and their walk add up to the length of the music. | planner |
| Music changes only by whole passages. | Its length is a sum of whole passages, each played as often as its marks allow. | music, planner |
| Leftover seconds are accounted for. | The lead-in, the leftover and the procession add up to the music. | planner |
| No more music is played than is needed. | Of the arrangements that have time for everyone, with the kind of entries that the plan ends up using, it takes a shortest. Whether one has time is judged by the planner's own start times, and it's only tested that those are as late as they can be. | planner |

These are only tested:

- Measuring the aisle around its corners, turning distances into positions on the floor, and giving
  out the places. One test checks random weddings for people who are drawn on top of each other.
- That attendants enter on phrases, and no earlier than they have to, and that people are counted in
  when there's no time for that. Random plans are acted out step by step by separate code.
- The list of phrases as they're heard, and every word, figure and drawing on the page and the sheets.
- Saving, undo, files, dragging and tapping.

The tests cover which parts of a recording are scheduled, and that one loads and plays without an
error. Nothing checks what comes out of the speakers, or where a printer breaks the pages.

## Where the brief was silent

- **Around a corner, the gap is measured along the aisle,** as a tape on the floor would measure it.
  The straight line across the corner is shorter. An aisle is refused if it turns by more than about
  120° or comes within 0.9 m of itself. If the row of places at the front runs into the aisle, the page
  and the sheets warn of that.
- **Whoever walks last** is timed to the last note and stays at the front, so that cue may be a count
  into a phrase. The others enter as a phrase begins, unless that's turned off.
- **Leftover seconds** come before the first entry. If the music is too short even with every repeat,
  the last walker still arrives on time, the first ones start early, and the page says by how much.
- **Everyone keeps a steady pace,** and stops only for their pause. Each side fills from its far end,
  and people draw their trains in when they reach their places. Enter a couple as one person.
- **The order** changes only in "Change the order". A new person goes just ahead of the last.
- **The limits** are 30 people, an aisle of 200 m with ten corners, and 16 passages of 32 phrases. A
  passage can be played up to six times, and the marks may allow up to 5,000 arrangements. With all of
  those at their limits, a change took about half a second.

## The code

site/src/rules has no vars or views. Read it in this order: walk, spacing, procession, music, planner.
store.stet has the saved wedding, playhead.stet the moment on show, and speaker.stet the sound.
site/src/views draws them.

It uses Stet's look, data_table, sortable, zoomable, undo, uploads, icons, dialog, toasts, tabs, menus,
tooltips and shortcuts. It leaves these where they might have fitted:

- **panes,** since the editors need only one width, and go under the floor plan on a phone.
- **zoomable in the aisle's editor,** where a drag and the arrow keys move a corner, and not the picture.
- **data_table for the lists of people and passages,** whose rows open into forms and mustn't be sorted.
