# The Hills Race South

Twelve hills of contour card race south on dowel stilts, across an architect's white table, from
1 September to the solstice. A hill moves only while the sun is on the brass sundial on its south
terrace, so they use their lengthening shadows to freeze each other.

**An open question:** should pressing a theft skip a brief first touch? Know Howe's theft 3 begins with
one stolen tick, 2060, and is unbroken from 2065, which a ticket gave as its start. Pressing it goes to 2060.

- **Drag the date,** or press Play. The left and right keys move the slider by a day.
- **Select a hill,** on the model or in the list, to see who stole its daylight. Press a theft in
  the survey to go to the moment when it began. The survey has every theft, even after a finish,
  so the model has notes on just the seven longest that are in view. A theft's number is in a square,
  and a pin's in a circle. Short of a desk, selecting a hill in the list scrolls to its survey.
- **Follow the thief's shadow.** While the selected hill's sundial is shaded, its thief's shadow is
  pink, on the table and on the other hills' terraces, even where other shadows overlap it. That's so
  after a finish too. Any date looks the same however you reach it, so the color doesn't wait for a theft
  to be pressed, and it comes back with the next one. Upright faces and the thief's own terraces stay grey.
- **Adopt it,** and move its four pins by dragging or with the arrow keys. The race is run again
  when you let go, and the original one is left in pencil. Escape cancels a drag. Undo (Ctrl+Z) and
  Redo (Ctrl+Shift+Z) cover adopting, moving, resetting and giving up. Arrows with Alt, Ctrl or Meta
  are left to the browser, on a pin and on the slider. Where two heads meet, the focused one is on top.
- **Keep a scheme.** "Keep this scheme" files the hill and its pins under the first free letter, A to H,
  unless they're the usual pins, or are already kept, or eight are. Press its row to open one. That's a
  step for Undo, and leaves the date, the selected hill and the pencil alone. "Put back" restores the one
  that this tab last removed, until the list next changes in any tab. Undo and Redo never touch the list.
  On a desk, which is 1260 by 700 or more, the list is under the ruler, and otherwise among the notes.
- **Lay any in pencil.** There's pencil whenever the chosen race and the table's have different pins.
  The choice is the tab's own. It returns to the original on a reload, or when its scheme is removed.
- **See where the race turned.** While there's pencil, a line goes to the first tick with a sketch, and
  names the hill that's then furthest from its own. The survey compares the days that each thief took
  before the hill's finish in each race, largest change first, and the ruler has the pencil race's
  daylight too. Ties go to the hill that's listed first on 1 September.
- **Come back to it.** One hill is adopted at a time. The browser keeps it and its pins, the same in
  every tab, and so it does the schemes. A reload, or a change of pins in another tab, forgets the steps
  to undo. A damaged scheme is ignored, and its letter is free.
- **Zoom in** with the wheel, a pinch or the buttons.

It's HTML and SVG, written in Stet. Stet's pages are experimental, and this one has been tried only
in Chromium.

    stet run --watch    # serves the page, and needs Node 22.15 or later
    stet test --scripts # needs Chromium and Node
    stet prove
    stet release        # writes the site to site/dist

## The rules that it keeps

The proofs are about site/src/rules/, the list's wording, the printing of days, and the layout of the
names and notes. They hold for calls that return. None is about what a view draws, or about
which race and date a view passes to those functions. The page tests read text, attributes and boxes, in
Chromium. The scripts in test/ also read its pixels.

**The shadows you see are the ones that stop hills.** One function turns cards, stilts and houses
into shadow polygons, for both the drawing and the race. Nothing else on the table casts any. The
sundial is above the table, so a hill may walk on with its feet in a shadow.
- Proved: a hill counts as shaded exactly when another hill's polygon covers the middle of its sundial, by
  the winding count in `outline.fills`, however far away that hill stands. The hill that's blamed cast
  such a polygon, and of those that did, none has its middle nearer to the sundial. The search for other
  hills' shadows on a terrace leaves out none that touches it. A shaded hill keeps its place, its height
  and its stride. Frost starts at nothing, rises at each tick in shade until it's full, and falls at each
  tick in the sun until it's gone.
- Only tested: that those are the right polygons, to a millimeter, against rays traced to the sun for
  every pair of hills, on surfaces from the table up, and out to the tips of December's shadows. The rays
  share the race's solids and its sun. The proofs alone would allow a hill that cast no shadow at all.
  Also that `fills` is SVG's nonzero rule; that polygons in one path don't cancel; and that a hill's own
  shadow never reaches its sundial.
- Only tested, on the page: that it draws the polygons on the terraces and the table, and that the
  hills under them stop. That's read back in the original race and two rerouted ones, up to the solstice,
  at ticks when a shadow's edge crosses a sundial. test/styles.sh refuses any other fill rule.
- Only tested, in pixels: that those polygons are what's seen. test/shadows.mjs takes pictures with the
  shadows and without, and the table and every terrace have to be darker just where their paths say. It
  tries four dates in three windows, unzoomed, and skips the pixels at an edge or under anything else.
  So it would miss a style that applied only elsewhere, or a shift of under a pixel.
- Shade on upright faces is coarser, and isn't tested. A card's cut edge is shaded a facet at a
  time, a house all at once, and a stilt not at all.

**At most one hill's shadow is pink, and it's the selected hill's thief at that moment, in the race on
the table.**
- Proved, for any race and tick: the hill that's picked out is the selected hill's thief, and there's none
  if no hill is selected. Of the shadows on a surface, the pink ones are all of that hill's and no
  other's. One of them covers the middle of the selected hill's sundial exactly when any other hill's
  shadow does.
- Only tested: that the page gives those functions the table's race, the date and each surface's shadows,
  and draws their answers. site/src/picking.tests reads the pink's paths from the table and the terraces.
  test/shadows.mjs checks that the pixels are pink just where those say, and test/readable.mjs that names,
  pins, tracks and pencil keep four fifths of the contrast that they have over the grey, in one scene.
  That the pink is easy to tell from grey, frost and water was judged by eye.
- A name or a nearer hill may stand in front of the sundial, and hide the pink there.

**A sunlit hill stands still only when it's hemmed in.** That's when it has no room for its step due
south, south-east or south-west, because of other hills or the table's edge. Otherwise it walks,
wherever its next pin lies, and goes round a neighbor before it takes up its route. If two hills want
the same room, one takes a shorter step or another way. While a racing hill waits in the sun, the list
says "blocked by" the nearest hill further south, measured between the edges of their circles. A tie
goes to the one that's listed first on 1 September. If no hill is further south, it's the nearest that
will be at the next tick. Being blocked brings no frost, and isn't a theft, and a blocked hill may still
crank its stilts.
- Proved: at every tick, wherever the pins are, a sunlit hill either moves further south or keeps its
  place, so it never comes back to a spot. It keeps its place only if each of the three steps would
  leave the table, or meet another hill where that stands at this tick or the next. Those steps have
  their directions exactly, and the length that `speed_of` gives to within 0.02 mm. A racing hill has a
  blocker exactly when it waits in the sun, and that's the hill described above, with distances
  rounded down to 10⁻¹⁵ mm. A racing hill that keeps its place is worded as "frozen by" its thief or
  "blocked by" its blocker.
- Only tested, on the usual race and on drawn routes: that a waiting hill had no room even before the
  others moved; that none zigzags on the spot; that a moving hill never reads as frozen or blocked; and
  that the rounding never changes who is blamed. The proofs don't say how far a moving hill goes, so a
  dozen races test its pace. An example tests that it takes up its route again.
- A pin is a mark to steer by, and a hill needn't reach it. It steers for one until it's 20 mm short of
  level with it, however far to the side that is, and never turns back. So it may pass well wide.

**Hills never pass through each other.**
- Proved: at every tick, wherever the pins are, all twelve hills are there once each, with their circles
  wholly on the table. No two circles overlap, and no two hills swap sides from one tick to the next.
  Every corner of a hill's cards, stilts and houses is inside its circle, at any height and stride.
- Only tested: that a hill's bottom card is drawn where the race has it. The crank and the icicles
  aren't solids, and nothing checks that they stay inside the circle.

**Every name is large enough to read, and overlaps no other name or pin's head.** Before any zooming, in
windows down to 320 by 568 and 568 by 320, every name, note and pin's number is at least 8 pixels high,
as the browser measures its box. The table's engraving is exempt. Where a note's slip would be too small
for that, the note is just its number. A name stands above its hill's peak. If that's taken, it moves a
little, with a leader line to the peak, or else is left out. The ink names of the selected and the
adopted hill choose first, and go as far as they must. Pencil names get only the room that ink leaves,
and keep off the solid hills, so a sketch that's hidden behind one has no name. A theft's note leaves
out its thief's name while a pin's head is on it.
- Proved: the rectangles that are given to names never overlap each other or the ones that are kept
  free, and the layout never drops the ink name of a hill that it's told to keep. The offsets that
  `spread` works out for the notes are at least a note's width apart, and fit across the view.
- Only tested: that the names, heads and notes are drawn inside their rectangles, by measuring in
  Chromium that none overlap; that the selected and adopted hills are the ones kept, with their names in
  view; that no pencil name takes an ink one's room; and the lettering's height, in windows of drawn
  sizes and in the test machine's fonts. Whether it's plain whose name is whose was judged by eye.

**The keyboard never moves a pin without showing it.** If it focuses or moves a pin whose head isn't
then wholly inside the model's frame, or is under the date or a button, the view becomes "Whole table",
unzoomed. The focus and the date stay. That goes for the arrows, for Escape, Undo and Redo, and for Enter
or Space on a button that moves pins. If the page has scrolled away from the head, it scrolls back. A
pin that's in view, or that a pointer takes, changes no view.
- Only tested, in Chromium: on drawn dates, views and zooms, and at the corners of the first and last
  bands. Also that the focused head is on top of one that it meets, for the pointer and in pixels.

**Any date looks the same however you reach it.** The whole race is worked out from the pins, in
whole numbers, and a date is looked up in it. Legs, villages, frost, names and the framing come from
that lookup, and nothing is drawn between ticks. That's how it's built, and it isn't proved.
- Only tested: test/sameness.mjs compares the text, every attribute of every element, and the model's
  pixels, on a desk in the original race, with pink and without, and on a phone in a rerouted one. It does
  so after jumps, rewinds, keys and playing, and after reaching the same pins by Undo, by Redo and by way
  of another hill. It has no list of attributes to keep up. site/src/sameness.tests also presses a theft,
  cancels a move, reloads, resizes and moves the pins in another order, and compares the text and the main
  attributes.
  test/styles.sh refuses transitions and animations in the page's own styles. The zoom isn't part of a
  date's look.

**The order, the survey and the pencil tell the truth about the race.**
- Proved: a hill finishes at the first tick when its middle is on the line or over it. The order has each
  hill once, with earlier finishers first and the rest by distance. A hill's record has its thief at every
  tick before the solstice, even after its finish, so it explains all its frost. The thefts are in order
  of their start, and each begins and ends with its thief and counts just that thief's ticks between its
  dates. Every stolen tick is in one, the totals add up in ticks, and nobody took more than the worst
  thief. The hills that get a sketch are those more than 10 mm from where the old race has them on that
  date, and each has its old pose. A length of time is printed exactly, at 0.05 days to a tick.
- Only tested: that the panels, the notes, the strip of daylight and the pencil show those, in the
  original race and in a rerouted one, and the wording of dates. In four races, every survey's rows are
  added up as they're printed, always with two decimals, and its notes are measured against their slips.

**A kept scheme never changes or goes unless you remove it, and opens as the race that was kept.** Each
letter is stored under its own key, in an area that outlasts a crash, and the list is read again before
any change. It shows only what has been stored, and says so when the browser refuses. A scheme's result
is stored with it, so opening the page runs no race for it. A change to the race's rules, or to a
result's wording, would have to work those out afresh.
- Proved: the letter that's offered is the first free one, and never a kept scheme's. None is offered
  exactly when the pins are the usual ones, or are kept for that hill, or every letter is taken.
- Checked as it's read: a scheme's letter, its pins' bands, and a checksum of all that it holds.
- Only tested: the storing, opening, removing and putting back, in two tabs against a plain model, and in
  a tab that has missed another's change. test/schemes.mjs times the opening of the page with eight.
- A browser has no lock on its storage, so two tabs that kept a scheme within a few milliseconds could
  take the same letter. And a tab that sleeps through both a removal and its "Put back" keeps its pencil.

**All that's in pencil comes from the race that the page names, and the table adds up.** The views get
that race from `studio.pencil_race` alone.
- Proved, for any two races: they part at the first tick when a hill is more than 10 mm from its old place,
  at the hill that's then furthest, or the first of those. A hill's record is cut at its finish, or else the
  solstice. The table has one row for each thief in either record, with that thief's ticks in each, in the
  order given above. All three columns add up to their totals, and each figure is printed exactly.
- Only tested: that the page gives those functions the right races and shows their answers. Tracks,
  sketches, places and strips in pencil are compared with the ink that the scheme had on the table, and
  all twelve hills' tables with a plain count of two rerouted races, as they're printed.

**Also proved:** the shadow of an upright post, from which all others are scaled, is longer at each
tick than at any before. Pins stay on the table, in order, and short of the finish. The tactics, the rest
of the wording, the controls, Undo and Redo, the saving of a route, the fit of the page in a window and
the line that stays above the notes as they scroll are only tested.

**Checked at run time:** that the hills start apart and on the table, each time that a race is run, and
any index or sum that the compiler couldn't prove safe. A failure there is a panic. A saved route is
checked as it's read, and is ignored if a pin is missing or out of its band.

## Where things are

- site/src/rules/ is the race, with no vars or views. tactics.stet proposes each move, and field.stet
  referees it. The paces in hills.stet and the pins in route.stet were tuned for a close finish. The
  race is chaotic, so any change to the rules changes the dates that the page tests expect.
- site/src/drawing/ is the model in SVG.
- The rest of site/src/ is the state (clock, studio, adoption and schemes) and the panels.
- saved/ is `stet accept`'s record of how a route and a scheme are kept in the browser.

Of Stet's parts it uses the look, icons, extra/data_table, extra/zoomable, extra/undo and
widgets/shortcuts. It leaves extra/panes, since the notes need just one width, and widgets/tabs, since
the order and the survey are read together. It leaves tooltips, since selecting a hill always shows
its name, and dialogs, since no step needs confirming. It leaves toasts, since "Put back" and a failure to
store have to stay until the list changes. The schemes are a plain list of buttons, and not a data table,
since on a desk they run in two columns.
