# The Hills Race South

This is a web page on which twelve hills of contour card race south on dowel stilts, across an
architect's white table, from 1 September to the solstice on 21 December. A hill moves only in sunlight,
so the hills use their lengthening shadows to freeze each other. You can watch the race, find out who
stole whose daylight, and then change one hill's route to upset the finishing order.

To start it, run this in the project's folder, and open http://127.0.0.1:8080.

    stet run --watch

That needs Stet, and Node 22.15 or later. The page is HTML and SVG, with no server of its own. Stet's
pages are experimental, and this one has been tried only in Chromium.

## How to play

Drag the date along the ruler, or press Play. You can zoom with the wheel, a pinch or the buttons.

Each hill has a brass **sundial** on its south terrace, and walks only while the sun is on it. When
another hill's shadow covers the sundial, the hill frosts over and stalls. That spell of lost daylight is
a **theft**, and the hill that cast the shadow is the **thief**.

You can adopt one hill at a time, and move the four pins that it steers by. The race is then run again,
in ink, and the original race is left in **pencil**, as grey tracks and sketches to compare it with. A
**scheme** is a hill and its pins, which you have kept under a letter so that you can open it again.

Try this, with no hill adopted:

1. Drag the date to the far right. Eider Down wins, and Out Law is 10th, 95 mm short of the line.
2. Click Out Law in the list. Its survey opens, and says that it loses 29.85 days of sun.
3. Press theft 1 in the survey. The date goes to 17 September, and the shadow of the thief, Sod’s Law,
   turns plum.
4. Press "Adopt". Four red pins appear along Out Law's route.
5. Click pin 1, and press the Down key three times. (You can drag a pin too.) The result becomes
   "6th, finished 6 Dec".
6. Drag the date to the far right again. Out Law has gained four places, and Eider Down has dropped to 3rd.
7. Press "Keep this scheme", and it's listed as A. To measure your next try against it, choose it under
   "In pencil".

## What is proved, and what is only tested

Stet proves these for every date, wherever the pins are:

- A hill is shaded exactly when another hill's shadow covers the middle of its sundial, and a shaded hill
  doesn't move.
- A sunlit hill moves south, unless other hills or the table's edge hem it in.
- Hills never overlap, pass through each other or leave the table.
- The order and each hill's thefts agree with the race, and so does the comparison of two races.
- No two names are given the same room on the model.

These are only tested:

- The shadows have the right shape and size, and a hill steers by its pins at the right pace.
- The page draws what has been worked out. **Nothing that's drawn is proved.**
- Any date looks the same however you reach it.
- The controls work, routes and schemes are stored, and the page fits its window and can be read.

The proofs don't rule out a panic. That the hills start apart and on the table is checked each time that a
race is run, and so is any index or sum that the compiler couldn't prove safe.

    stet prove           # proves the claims
    stet test --scripts  # runs the tests, and needs Chromium and Node
    stet release         # writes the site to site/dist

## The rules

The race goes in steps called **ticks**, twenty to a day. A rule is only tested unless it says otherwise.
Even for a proved rule, it's only tested that the page asks about the right race, hill and date, and shows
the answer.

### The shadows you see are the ones that stop hills

One function turns cards, stilts and houses into shadow polygons, for both the drawing and the race.
Nothing else casts any. The sundial is above the table, so a hill may walk on with its feet in a shadow.

- Proved: a hill is shaded exactly when another hill's polygon covers the middle of its sundial, however
  far away that hill stands. If several do, the thief is the one whose middle is nearest to the sundial.
  No other hill's polygon that touches a terrace is left out of that terrace's shade.
- Proved: a shaded hill keeps its place, its height and its stride. Frost starts at nothing, rises in shade
  until it's full, and falls in the sun until it's gone.
- Proved: the sun sinks at every tick, so an upright post's shadow always lengthens. That the hills'
  shadows lengthen with it is only tested.
- Only tested: the polygons match rays traced past the same solids, to a millimeter. The proofs would
  allow a hill that cast no shadow at all. The race and SVG agree on what's inside a polygon, overlapping
  polygons don't cancel, and a hill's own shadow never reaches its sundial.
- Only tested: the page darkens the table and the terraces just under those polygons, and the hills there
  stop. The pixels are read on four dates in three windows, unzoomed and away from edges, so a style that
  applied only elsewhere, or a shift of under a pixel, would be missed.
- Shade on upright faces is coarser, and isn't tested. A card's cut edge is shaded a facet at a time, a
  house all at once, and a stilt not at all.

### A sunlit hill stands still only when it's hemmed in

A hill walks wherever its next pin lies, and goes round a neighbor before it takes up its route. If two
hills want the same room, one takes a shorter step or another way. One that waits may still crank its
stilts. A hill steers for a pin until it's 20 mm short of level with it, and never turns back, so it may
pass well wide.

- Proved: a sunlit hill moves further south or keeps its place, so it never comes back to a spot. It keeps
  its place only if each of its steps due south, south-east and south-west would leave the table, or meet
  another hill where that stands at this tick or the next. A step is one tick's walk at the hill's present
  speed, to within 0.02 mm.
- Proved: a racing hill that keeps its place reads as "frozen by" its thief if it's shaded. Otherwise it's
  "blocked by" the nearest hill further south, measured between the edges of their circles. If no hill is
  further south, it's the nearest that will be at the next tick. A tie goes to the hill that's listed first
  on 1 September. Being blocked brings no frost, and isn't a theft.
- Only tested: the hills' tactics, their steering and their pace. The proofs would allow a hill that
  ignored its pins, or barely crept.
- Only tested: a waiting hill had no room even before the others moved, none zigzags on the spot, and a
  moving hill never reads as frozen or blocked. Rounding distances to 10⁻¹⁵ mm never changes who is blamed.

### Hills never pass through each other

- Proved: at every tick, all twelve hills are there once each, with their circles wholly on the table. No
  two circles overlap, and no two hills swap sides from one tick to the next. Every corner of a hill's
  cards, stilts and houses is inside its circle, at any height and stride.
- Only tested: a hill's bottom card is drawn where the race has it. The crank and the icicles aren't
  solids, and nothing checks that they stay inside the circle.

### Any date looks the same however you reach it

The whole race is worked out from the pins, in whole numbers, and a date is looked up in it. Legs,
villages, frost, names, the plum and the framing come from that lookup, and nothing is drawn between ticks.
The zoom isn't part of a date's look. The Left and Right keys move the date by a day.

- Only tested: the page is the same after jumps, rewinds, keys, playing, reloading and resizing, and after
  other ways to the same pins. Its own styles have no transitions or animations.

### The order and the survey tell the truth about the race

A theft needn't be unbroken: if the same thief is back within three days, it's still the same theft. So two
thefts' dates may overlap, and a theft's length counts only the time for which its thief was blamed.

The survey lists every theft, even after a finish. The model has notes on just the seven longest that are
in view before any zooming. A theft's number is in a square, and a pin's is in a circle. Pressing a theft
stops the race at its first stolen tick, however brief. That leaves the zoom alone, so its note may be out
of sight.

- Proved: a hill finishes at the first tick when its middle is on the line or over it. The order has each
  hill once, with earlier finishers first and the rest by distance.
- Proved: every tick that a hill spends in shade before the solstice is counted in one theft, against that
  tick's thief. Thefts are in order of their start, and each begins and ends with its thief. Nobody took
  more than the worst thief. A length of time is printed exactly.
- Proved: at most one theft is highlighted. Its dates take in the present tick, and its thief is the hill
  whose shadow is plum, so none is lit in the sun. One is lit whenever there's plum, except at the
  solstice's tick, which no theft counts. That its row and its note both show this is only tested.
- Only tested: that a break of over three days starts a new theft, the figure for days lost "after its
  finish", the places gained and lost, and the rest of the wording. A survey's rows add up as they're
  printed, always with two decimals, and each note fits its slip.

### Only the shadow of the selected hill's thief is plum

While the selected hill's sundial is shaded in the race on the table, even after a finish, its thief's
shadow is plum. That's so on the table and on the other hills' terraces, even where other shadows overlap
it, and whether or not a theft was pressed. Upright faces and the thief's own terraces stay grey. A name, a
nearer hill, the date or a button may stand in front of a sundial, and hide the plum there.

- Proved: the plum goes to the selected hill's thief, and to no hill if none is selected. On a surface
  that takes the plum, all of the thief's shadows get it, and no others do. The plum covers the middle of
  the selected hill's sundial exactly when that's shaded.
- Only tested: the pixels are plum just there. In 16 thefts it's over twice as dark, by WCAG's contrast, as
  any other shadow, frost or lake on level ground. That holds with deuteranopia, with protanopia and with
  no color at all, as Chromium imitates them.
- Only tested, in a few scenes: names, pins, tracks, leaders and pencil keep four fifths of the contrast
  that they have over the grey. Where they cross the plum on the table, pencil turns white and ink is edged
  in white. A thread or a leader has no white edge on a plum terrace.

### Pins can be moved, and every move can be undone

The race is run again when you let go of a pin or of its arrow key, and Escape cancels the move. Undo
(Ctrl+Z) and Redo (Ctrl+Shift+Z) cover adopting, moving, resetting, giving up and opening a scheme. Arrows
with Alt, Ctrl or Meta are left to the browser, on a pin and on the date. Where two pins' heads meet, the
focused one is on top.

The browser keeps the adopted hill and its pins, the same in every tab. A reload, or a change of pins in
another tab, forgets the steps to undo. A crash may lose the latest changes to pins that aren't kept as a
scheme.

- Proved: each pin stays in its own band of the table, so the pins are in order, and short of the finish.
- Checked as it's read: a saved route is ignored if a pin is missing or out of its band.

### The keyboard never moves a pin without showing it

If the keyboard focuses, moves or brings out a pin whose head isn't then wholly inside the model's frame,
or is under the date or a button, the view becomes "Whole table", unzoomed. The focus and the date stay.
That goes for the arrows, for Escape, Undo and Redo, and for Enter or Space on a button that adopts a hill,
opens a scheme or moves pins. If the page has scrolled away from the head, it scrolls back. A pin that's in
view, or that a pointer takes, changes no view, and neither does taking pins away. All of this is only tested.

### A kept scheme never changes or goes unless you remove it

Schemes are lettered A to H, and every tab has the same ones. Pressing a scheme's row opens the race that
was kept, and leaves the date, the selected hill and the pencil alone. "Put back" restores the one that
this tab last removed, until the list next changes in any tab. Undo and Redo never touch the list.

Each letter is stored under its own key, in an area that outlasts a crash, and the list is read again before
any change. It shows only what has been stored, and says so when the browser refuses. A scheme's result is
stored with it, so opening the page runs no race for it. A change to the race's rules, or to a result's
wording, would have to work those out afresh.

- Proved, of the letters alone: a new scheme gets the first free one, and never a listed scheme's. Keeping
  is refused exactly when the pins are the usual ones, or are already kept for that hill, or every letter
  is taken.
- Checked as it's read: a scheme's letter, its pins' bands, and a checksum of all that it holds. A damaged
  scheme is ignored, and its letter is free.
- Only tested: the storing, opening, removing and putting back.
- A browser has no lock on its storage, so two tabs that kept a scheme within a few milliseconds could
  take the same letter. And a tab that sleeps through both a removal and its "Put back" keeps its pencil.

### All that's in pencil comes from the race that the page names

The pencil race is the original or any scheme, and there's pencil whenever it and the race on the table
have different pins. The choice is the tab's own. It returns to the original on a reload, or when its
scheme is removed. While there's pencil, a line among the schemes goes to the tick at which the races
part, the survey has a table of the days lost in each, and the ruler has the pencil race's daylight too.

- Proved: the hills that get a sketch are those more than 10 mm from where the pencil race has them on
  that date, and each sketch stands as its hill did there. The races part at the first tick with a sketch,
  and the hill that's named is the one that's then furthest from its own.
- Proved: the table counts each race up to the hill's finish there, or else the solstice. It has one row
  for each thief in either race, with what that thief took in each, largest change first. All three columns
  add up to their totals, and each figure is printed exactly. Here and at a parting, a tie goes to the
  hill that's listed first on 1 September.
- Only tested: the tracks, sketches, places, strips and tables come from the race that's named.

### Every name can be read, and overlaps no other name or pin's head

Before any zooming, in windows down to 320 by 568 and 568 by 320, every name, note and pin's number is at
least 8 pixels high, as the browser measures its box. The table's engraving is exempt. Where a note's slip
would be too small for that, the note is just its number. A note leaves out its thief's name while a pin's
head is on it.

A name stands above its hill's peak. If that's taken, it moves a little, with a leader line to the peak, or
else is left out. The ink names of the selected and the adopted hill choose first, and go as far as they
must. Pencil names get only the room that ink leaves, and keep off the solid hills, so a sketch that's
hidden behind one has no name.

- Proved: the rectangles that names are given never overlap each other, or those that are set aside for
  pins' heads and notes. An ink name that's marked to be kept always gets one. The notes are spaced at
  least a note's width apart, and fit across the view.
- Only tested, in the test machine's fonts: the lettering is high enough, and stays inside its rectangles.
  The selected and adopted hills' names are the ones kept, and are in view, and no pencil name takes an ink
  one's room. The proofs would allow every other name to be left out, so a test counts all twelve on
  1 September. Whether it's plain whose name is whose was judged by eye.

### The page fits its window, its font and its theme

The window's size decides where the schemes go, and how far selecting a hill in the list scrolls the notes.
Selecting one on the model always scrolls to its survey's total. One line stays above the notes as they scroll.

| Window | With the usual font | The schemes are | The list scrolls to |
|-|-|-|-|
| Desk | 1260 by 700 or more | under the ruler | nothing |
| Tablet | 860 by 560 or more | below the order | the survey's total |
| Phone | anything smaller | above the order | as much of the survey as fits |

With any default font from 16 to 24 pixels, in windows down to 390 by 800 and 844 by 390, no panel or button
prints over another, and nothing scrolls sideways. Every button that isn't disabled takes a click at its
middle, once it's scrolled to. A larger font arranges the panels as a smaller window would, so at 24 pixels
a desk is 1890 by 1050, and on a phone each hill's doing goes under its name. The headings, tables and date
grow with the font. The model's lettering, most buttons' and some prose keep their size.

In a high-contrast theme, the model and its floor keep their own colors, pixel for pixel. The date, the
buttons and the panels take the theme's.

- Only tested: the fit is measured in the test machine's fonts, and in smaller windows with just the usual
  font. The themes are Chromium's imitations, and haven't been tried on Windows itself.

## Where things are

- site/src/rules/ is the race, with its claims, and has no vars or views. tactics.stet proposes each move,
  and field.stet referees it. The paces in hills.stet and the pins in route.stet were tuned for a close
  finish. The race is chaotic, so any change to the rules changes the dates that the page tests expect.
- site/src/drawing/ is the model in SVG. placing.stet works out where things go, and model.stet paints them.
- The rest of site/src/ is the state (clock, studio, adoption, schemes, framing and layout), the moving of
  pins (pin_handling and keyboard) and the panels.
- saved/ is `stet accept`'s record of how a route and a scheme are kept in the browser.

The tests are the .tests files, which sit beside the code. Those in site/src/ itself mostly open the page,
and share the steps, readings and races in site/src/helpers/. The scripts in test/ open the built page in
Chromium, by way of browser.mjs, for what a page test can't read or do.

| For | Tests in site/src/ | Scripts in test/ |
|-|-|-|
| The example above, and the date | app | |
| Shadows | model, rules/shadows, drawing/shade | shadows.mjs, styles.sh |
| Walking and waiting | walking, rules/field, rules/tactics | |
| A date's look | sameness | sameness.mjs, styles.sh |
| The order and the survey | order, survey | square_theft_numbers.mjs |
| The plum | plum | shadows.mjs, colorblind.mjs, contrast_on_plum.mjs |
| Pins and Undo | pin_handling, adoption, keyboard | focused_pin_on_top.mjs, right_button.mjs |
| Schemes | keeping | opening_with_schemes.mjs |
| The pencil | pencil, parting, losses | |
| Names | names, drawing/sheet | |
| Windows, fonts and themes | layout, stage | large_fonts.mjs, themes.mjs, line_above_notes.mjs |
