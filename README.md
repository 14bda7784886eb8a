# The Hills Race South

Twelve hills of contour card race south on dowel stilts, across an architect's white table, from
1 September to the solstice. A hill moves only while the sun is on the brass sundial on its south
terrace, so they use their lengthening shadows to freeze each other.

- **Drag the date,** or press Play. The left and right keys move the slider by a day.
- **Select a hill,** on the model or in the list, to see who stole its daylight. The survey has every
  theft, even after a finish, so the model has notes on just the seven longest that are in view before any
  zooming. The theft that counts the present tick is highlighted, and so is its note. A theft's number is in
  a square, and a pin's in a circle. Short of a desk, selecting a hill in the list scrolls to its survey.
- **Press a theft** in the survey to go to its first stolen tick, however brief. Know Howe's theft 3 begins
  at 2060, though the sun is then back until 2065. That leaves the zoom alone, and notes are placed before
  any zooming, so they may then be out of sight.
- **Follow the thief's shadow.** While the selected hill's sundial is shaded, its thief's shadow is
  plum, and far darker than any other, on the table and on the other hills' terraces, even where other
  shadows overlap it. That's so after a finish too. Any date looks the same however you reach it, so the
  color doesn't wait for a theft to be pressed, and it comes back with the next one. Upright faces and the
  thief's own terraces stay grey. Where they cross it on the table, pencil turns white and ink is edged in white.
- **Adopt it,** and move its four pins by dragging or with the arrow keys. The race is run again
  when you let go, and the original one is left in pencil. Escape cancels a drag. Undo (Ctrl+Z) and
  Redo (Ctrl+Shift+Z) cover adopting, moving, resetting and giving up. Arrows with Alt, Ctrl or Meta
  are left to the browser, on a pin and on the slider. Where two heads meet, the focused one is on top.
- **Keep a scheme.** "Keep this scheme" files the hill and its pins under the first free letter, A to H,
  unless they're the usual pins, or are already kept, or eight are. Press its row to open one. That's a
  step for Undo, and leaves the date, the selected hill and the pencil alone. "Put back" restores the one
  that this tab last removed, until the list next changes in any tab. Undo and Redo never touch the list.
  On a desk, which is 1260 by 700 or more with the usual font, the list is under the ruler, and otherwise
  among the notes.
- **Lay any in pencil.** There's pencil whenever the chosen race and the table's have different pins.
  The choice is the tab's own. It returns to the original on a reload, or when its scheme is removed.
- **See where the race turned.** While there's pencil, a line goes to the first tick with a sketch, and
  names the hill that's then furthest from its own. The survey compares the days that each thief took
  before the hill's finish in each race, largest change first, and the ruler has the pencil race's
  daylight too. Ties go to the hill that's listed first on 1 September.
- **Come back to it.** One hill is adopted at a time. The browser keeps it and its pins, the same in
  every tab, and so it does the schemes. A reload, or a change of pins in another tab, forgets the steps
  to undo. A damaged scheme is ignored, and its letter is free. A crash may lose the latest changes to pins
  that aren't kept as a scheme.
- **Zoom in** with the wheel, a pinch or the buttons.

It's HTML and SVG, written in Stet. Stet's pages are experimental, and this one has been tried only
in Chromium.

    stet run --watch    # serves the page, and needs Node 22.15 or later
    stet test --scripts # needs Chromium and Node
    stet prove
    stet release        # writes the site to site/dist

## The rules that it keeps

The race goes in ticks, twenty to a day. The proofs are about what's worked out: the race, its results,
some of their wording, and the layout of names and notes. They don't rule out a panic.

**Nothing that's drawn is proved.** For every rule below, it's only tested that the page asks about the
right race, hill and date, and shows the answer. The page tests read text, attributes and boxes in
Chromium, and the scripts in test/ also read its pixels.

**The shadows you see are the ones that stop hills.** One function turns cards, stilts and houses
into shadow polygons, for both the drawing and the race. Nothing else on the table casts any. The
sundial is above the table, so a hill may walk on with its feet in a shadow.
- Proved: a hill is shaded exactly when another hill's polygon covers the middle of its sundial, however
  far away that hill stands. If several do, the thief is the one whose middle is nearest to the sundial.
  No other hill's polygon that touches a terrace is left out of that terrace's shade.
- Proved: a shaded hill keeps its place, its height and its stride. Frost starts at nothing, rises in shade
  until it's full, and falls in the sun until it's gone.
- Only tested: that the polygons have the right shape and size. The proofs would allow a hill that cast no
  shadow at all. Tests compare them, to a millimeter, with rays traced to the same sun past the same solids,
  for every pair of hills, from the table up, and out to the tips of December's shadows.
- Only tested: that the race and SVG agree on what's inside a polygon, that overlapping polygons don't
  cancel, and that a hill's own shadow never reaches its sundial.
- Only tested, on the page: that it draws the polygons on the terraces and the table, and that the
  hills under them stop. That's read back in the original race and two rerouted ones, up to the solstice,
  at ticks when a shadow's edge crosses a sundial. test/styles.sh refuses any other fill rule.
- Only tested, in pixels: that those polygons are what's seen. test/shadows.mjs takes pictures with the
  shadows and without, and the table and every terrace have to be darker just where their paths say. It
  tries four dates in three windows, unzoomed, and skips the pixels at an edge or under anything else.
  So it would miss a style that applied only elsewhere, or a shift of under a pixel.
- Shade on upright faces is coarser, and isn't tested. A card's cut edge is shaded a facet at a
  time, a house all at once, and a stilt not at all.

**At most one hill's shadow is plum, and it's the selected hill's thief at that moment, in the race on
the table.**
- Proved: only the selected hill's thief is picked out, and none is if no hill is selected. On a surface
  that takes the plum, all of the thief's shadows get it, and no others do. The plum covers the middle of
  the selected hill's sundial exactly when that's shaded.
- Only tested: site/src/picking.tests reads the plum's paths from the table and the terraces, and
  test/shadows.mjs checks that the pixels are plum just there. In a few scenes, test/contrast_on_plum.mjs checks that
  names, pins, tracks, leaders and pencil keep four fifths of the contrast that they have over the grey.
  A thread or a leader that crosses a plum terrace has no white edge there.
- Only tested: that it's plain with deuteranopia, with protanopia and with no color at all, as Chromium
  imitates them. In 16 thefts, test/colorblind.mjs finds it over twice as dark, by WCAG's contrast, as any
  other shadow, frost or lake on the table or a terrace.
- Something may stand in front of a sundial, and hide the plum there: a name, a nearer hill, the date or a button.

**A sunlit hill stands still only when it's hemmed in.** That's when it has no room for its step due
south, south-east or south-west, because of other hills or the table's edge. Otherwise it walks,
wherever its next pin lies, and goes round a neighbor before it takes up its route. If two hills want
the same room, one takes a shorter step or another way. While a racing hill waits in the sun, the list
says "blocked by" the nearest hill further south, measured between the edges of their circles. A tie
goes to the one that's listed first on 1 September. If no hill is further south, it's the nearest that
will be at the next tick. Being blocked brings no frost, and isn't a theft, and a blocked hill may still
crank its stilts.
- Proved, wherever the pins are: a sunlit hill moves further south or keeps its place, so it never comes
  back to a spot. It keeps its place only if each of the three steps would leave the table, or meet another
  hill where that stands at this tick or the next. A step is one tick's walk at the hill's present speed,
  to within 0.02 mm.
- Proved: a racing hill that keeps its place reads as "frozen by" its thief if it's shaded, and otherwise
  as "blocked by" the hill described above.
- Only tested: that a hill steers by its pins at all, and how fast it goes. The proofs would allow one that
  ignored its pins, or barely crept. A dozen races test the pace, and an example tests that a hill takes up
  its route after going round a neighbor.
- Only tested, on the usual race and on random routes: that a waiting hill had no room even before the
  others moved; that none zigzags on the spot; that a moving hill never reads as frozen or blocked; and
  that rounding distances to 10⁻¹⁵ mm never changes who is blamed.
- A pin is a mark to steer by, and a hill needn't reach it. It steers for one until it's 20 mm short of
  level with it, however far to the side that is, and never turns back. So it may pass well wide.

**Hills never pass through each other.**
- Proved: at every tick, wherever the pins are, all twelve hills are there once each, with their circles
  wholly on the table. No two circles overlap, and no two hills swap sides from one tick to the next.
  Every corner of a hill's cards, stilts and houses is inside its circle, at any height and stride.
- Only tested: that a hill's bottom card is drawn where the race has it. The crank and the icicles
  aren't solids, and nothing checks that they stay inside the circle.

**Every name is large enough to read, and overlaps no other name or pin's head.** Before any zooming, in
windows down to 320 by 568 and 568 by 320, every name, note and pin's number is at least 8 pixels high,
as the browser measures its box. The table's engraving is exempt. Where a note's slip would be too small
for that, the note is just its number. A name stands above its hill's peak. If that's taken, it moves a
little, with a leader line to the peak, or else is left out. The ink names of the selected and the
adopted hill choose first, and go as far as they must. Pencil names get only the room that ink leaves,
and keep off the solid hills, so a sketch that's hidden behind one has no name. A theft's note leaves
out its thief's name while a pin's head is on it.
- Proved: the rectangles that names are given never overlap each other, or those that are set aside for
  pins' heads and notes. An ink name that's marked to be kept always gets one. The notes are spaced at
  least a note's width apart, and fit across the view.
- Only tested: that names, heads and notes stay inside their rectangles, by measuring that none overlap;
  that the selected and adopted hills' names are the ones kept, and are in view; and that no pencil name
  takes an ink one's room. The proofs would allow every other name to be left out, so a test counts all
  twelve on 1 September.
- Only tested: the lettering's height, in windows of random sizes and in the test machine's fonts. Whether
  it's plain whose name is whose was judged by eye.

**With any default font from 16 to 24 pixels, in windows down to 390 by 800 and 844 by 390, no panel or
button prints over another, and nothing scrolls sideways.** Every button that isn't disabled takes a click
at its middle, once it's scrolled to. A larger font arranges the panels as a smaller window would, so at 24
pixels a desk is 1890 by 1050, and on a phone each hill's doing goes under its name. The headings, tables
and date grow with the font. The model's lettering, most buttons' and some prose keep their size.
- Only tested, in the test machine's fonts: test/large_fonts.mjs measures every panel, control and line of text,
  with fonts and windows at those limits and at random within them. It also clicks with a mouse.

**A high-contrast theme doesn't change the model.** It and its floor keep their own colors, so names, notes
and leaders read as they do without one. The date, the buttons and the panels take the theme's.
- Only tested: test/themes.mjs compares the pixels in a dark theme and a light one, as Chromium imitates
  them. It hasn't been tried on Windows itself.

**The keyboard never moves a pin without showing it.** A pin that it makes appear counts as one that it
moved. If it focuses or moves a pin whose head isn't then wholly inside the model's frame, or is under the
date or a button, the view becomes "Whole table", unzoomed. The focus and the date stay. That goes for the
arrows, for Escape, Undo and Redo, and for Enter or Space on a button that adopts a hill, opens a scheme or
moves pins. If the page has scrolled away from the head, it scrolls back. A pin that's in view, or that a
pointer takes, changes no view, and neither does taking pins away.
- Only tested: with random keys, dates, views and zooms, and at the corners of the first and last pins' bands.
  Also that the focused head is on top of one that it meets, for the pointer and in pixels.

**Any date looks the same however you reach it.** The whole race is worked out from the pins, in
whole numbers, and a date is looked up in it. Legs, villages, frost, names and the framing come from
that lookup, and nothing is drawn between ticks. That's how it's built, and it isn't proved.
- Only tested: test/sameness.mjs compares the text, every attribute of every element, and the model's
  pixels, on a desk in the original race, with plum and without, and on a phone in a rerouted one. It does
  so after jumps, rewinds, keys and playing, and after reaching the same pins by Undo, by Redo and by way
  of another hill. It has no list of attributes to keep up. site/src/sameness.tests also presses a theft,
  cancels a move, reloads, resizes and moves the pins in another order, and compares the text and the main
  attributes.
  test/styles.sh refuses transitions and animations in the page's own styles. The zoom isn't part of a
  date's look.

**The order, the survey and the pencil tell the truth about the race.** A theft needn't be unbroken: if
the same thief is back within three days, it's still the same theft. So two thefts' dates may overlap, and
a theft's length counts only the time for which its thief was blamed.
- Proved: a hill finishes at the first tick when its middle is on the line or over it. The order has each
  hill once, with earlier finishers first and the rest by distance.
- Proved: every tick that a hill spends in shade before the solstice, even after its finish, is counted in
  one theft, against that tick's thief. Thefts are in order of their start, and each begins and ends with
  its thief. Nobody took more than the worst thief. A length of time is printed exactly.
- Proved: the hills that get a sketch are those more than 10 mm from where the pencil race has them on
  that date, and each sketch stands as its hill did there.
- Proved: at most one theft is highlighted. Its dates take in the present tick, and its thief is the hill
  whose shadow is picked out. So none is lit in the sun. One is lit whenever a shadow is picked out, except
  at the solstice's tick, which no theft counts. That its row and its note both show this is only tested.
- Only tested: that a break of over three days starts a new theft, the figure for days lost "after its
  finish", the places gained and lost, and the wording of dates and results.
- The panels, the notes, the strip of daylight and the pencil are read back in the original race and in a
  rerouted one. In four races, every survey's rows are added up as they're printed, always with two
  decimals, and its notes are measured against their slips.

**A kept scheme never changes or goes unless you remove it, and opens as the race that was kept.** Each
letter is stored under its own key, in an area that outlasts a crash, and the list is read again before
any change. It shows only what has been stored, and says so when the browser refuses. A scheme's result
is stored with it, so opening the page runs no race for it. A change to the race's rules, or to a
result's wording, would have to work those out afresh.
- Proved, of the letters alone: a new scheme gets the first free one, and never a listed scheme's. Keeping
  is refused exactly when the pins are the usual ones, or are already kept for that hill, or every letter
  is taken.
- Checked as it's read: a scheme's letter, its pins' bands, and a checksum of all that it holds.
- Only tested: the storing, opening, removing and putting back, in two tabs against a plain model, and in
  a tab that has missed another's change. test/opening_with_schemes.mjs times the opening of the page with eight.
- A browser has no lock on its storage, so two tabs that kept a scheme within a few milliseconds could
  take the same letter. And a tab that sleeps through both a removal and its "Put back" keeps its pencil.

**All that's in pencil comes from the race that the page names, and the table of days lost adds up.**
- Proved, for any two races: they part at the first tick when a hill is more than 10 mm from its place in
  the other. The hill that's named is the furthest then, and a tie goes to the one that's listed first.
- Proved: the table counts each race up to the hill's finish there, or else the solstice. It has one row
  for each thief in either race, with what that thief took in each, largest change first. All three columns
  add up to their totals, and each figure is printed exactly.
- Only tested: that the pencil is the race that's named. Tracks, sketches, places and strips in pencil are
  compared with the ink that the scheme had on the table. All twelve hills' tables are compared, as they're
  printed, with a plain count of two rerouted races.

**Also proved:** the sun sinks at every tick, so an upright post's shadow always lengthens. That the hills'
shadows lengthen with it is only tested. Pins stay on the table, in order, and short of the finish.

**Also only tested:** the hills' tactics, the rest of the wording, the controls, Undo and Redo, the saving
of a route, the fit of the page in smaller windows, and the line that stays above the notes as they scroll.

**Checked at run time:** that the hills start apart and on the table, each time that a race is run, and
any index or sum that the compiler couldn't prove safe. A failure there is a panic. A saved route is
checked as it's read, and is ignored if a pin is missing or out of its band.

## Where things are

- site/src/rules/ is the race, with no vars or views. tactics.stet proposes each move, and field.stet
  referees it. The paces in hills.stet and the pins in route.stet were tuned for a close finish. The
  race is chaotic, so any change to the rules changes the dates that the page tests expect.
- site/src/drawing/ is the model in SVG.
- The rest of site/src/ is the state (clock, studio, adoption and schemes) and the panels.
- saved/ is `stet accept`'s record of how a route and a scheme are kept in the browser.

Of Stet's parts it uses the look, icons, extra/data_table, extra/zoomable, extra/undo and
widgets/shortcuts. It leaves extra/panes, since the notes need just one width, and widgets/tabs, since
the order and the survey are read together. It leaves tooltips, since selecting a hill always shows
its name, and dialogs, since no step needs confirming. It leaves toasts, since "Put back" and a failure to
store have to stay until the list changes. The schemes are a plain list of buttons, and not a data table,
since on a desk they run in two columns.
