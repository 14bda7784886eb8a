# The Hills Race South

Twelve hills of contour card race south on dowel stilts, across an architect's white table, from
1 September to the solstice. A hill moves only while the sun is on the brass sundial on its south
terrace, so they use their lengthening shadows to freeze each other.

- **Drag the date,** or press Play. The left and right keys move the slider by a day.
- **Select a hill,** on the model or in the list, to see who stole its daylight. Press a theft in
  the survey to go to the moment when it began.
- **Adopt it,** and move its four pins by dragging or with the arrow keys. The race is run again
  when you let go, and the original one is left in pencil. Escape cancels a drag, and Ctrl+Z undoes
  a move. One hill is adopted at a time, and a reload forgets it.
- **Zoom in** with the wheel, a pinch or the buttons.

It's HTML and SVG, written in Stet. Stet's pages are experimental, and this one has been tried only
in Chromium.

    stet run --watch    # serves the page, and needs Node 22.15 or later
    stet test           # some of the tests need Chromium
    stet prove
    stet release        # writes the site to site/dist

## The rules that it keeps

The proofs are about site/src/rules/ and the names' layout in drawing/sheet.stet, and hold for calls
that return. None is about what a view draws.

**The shadows you see are the ones that stop hills.** One function turns cards, stilts and houses
into shadow polygons, for both the drawing and the race. Nothing else on the table casts any. The
sundial is above the table, so a hill may walk on with its feet in a shadow.
- Proved: a hill counts as shaded exactly when one of the polygons found for its terrace covers the
  middle of its sundial, by the winding count in `outline.fills`. The hill that's blamed cast one of
  them. A shaded hill keeps its place, its height and its stride.
- Only tested: that those are the right polygons, against rays traced to the sun; that `fills` is
  SVG's nonzero rule; that the page draws the polygons, on the terraces and the table; and that a
  hill's own shadow never reaches its sundial.
- Shade on upright faces is coarser, and isn't tested. A card's cut edge is shaded a facet at a
  time, a house all at once, and a stilt not at all.

**A sunlit hill stands still only when it's hemmed in.** That's when it has no room for its step due
south, south-east or south-west, because of other hills or the table's edge. Otherwise it walks,
wherever its next pin lies, and goes round a neighbor before it takes up its route. If two hills want
the same room, one takes a shorter step or another way. While a racing hill waits in the sun, the list
says "blocked by" the nearest hill further south, measured between the edges of their circles. A tie
goes to the one that's listed first on 1 September. Being blocked brings no frost, and isn't a theft.
- Proved: at every tick, wherever the pins are, a sunlit hill either moves further south or keeps its
  place, so it never comes back to a spot. It keeps its place only if each of the three steps would
  leave the table, or meet another hill where that stands at this tick or the next. A hill has a
  blocker exactly when it waits in the sun with some hill further south.
- Only tested, on the usual race and on drawn routes: the length and direction of those three steps;
  that a waiting hill had no room even before the others moved; that none zigzags on the spot; and that
  the list gives a reason for every stop. Examples test who is blamed, that waiting brings no frost, and
  that a hill takes up its route again.

**Hills never pass through each other.**
- Proved: at every tick, wherever the pins are, no two hills' circles overlap, and no two hills swap
  sides from one tick to the next.
- Only tested: that all of a hill is inside its circle.

**No name overlaps another or a pin's head.** A name stands above its hill's peak. If that's taken, it
moves a little, with a leader line to the peak, or else is left out. The ink names of the selected and
the adopted hill choose first, and go as far as they must. Pencil names get only the room that ink leaves,
and keep off the solid hills, so a sketch that's hidden behind one has no name. A theft's note leaves out
its thief's name while a pin's head is on it.
- Proved: the rectangles that are given to names never overlap each other or the ones that are kept
  free, and the layout never drops the ink name of a hill that it's told to keep.
- Only tested: that the names, heads and notes are drawn inside their rectangles, by measuring in
  Chromium that none overlap; that the selected and adopted hills are the ones kept, with their names in
  view; and that no pencil name takes an ink one's room. Whether it's plain whose name is whose was
  judged by eye.

**Any date looks the same however you reach it.** The whole race is worked out from the pins, in
whole numbers, and a date is looked up in it. Legs, villages, frost, names and the framing come from
that lookup, and nothing is drawn between ticks. That's how it's built, and page tests compare a jump, a
rewind and playing. It isn't proved.

**Also proved:** the shadow of an upright post, from which all others are scaled, is longer at each
tick than at any before. The thefts charged to each thief add up to just the ticks that a hill's
record gives to that thief. The order keeps every entry, with earlier finishers first and the rest by
distance. Pins stay on the table, in order, and short of the finish. Making a hill's record and finding
its finish are only tested, as are the tactics, the wording, the annotations, the pencil and the controls.

## Where things are

- site/src/rules/ is the race, with no vars or views. tactics.stet proposes each move, and field.stet
  referees it. The paces in hills.stet and the pins in route.stet were tuned for a close finish. The
  race is chaotic, so any change to the rules changes the dates that the page tests expect.
- site/src/drawing/ is the model in SVG.
- The rest of site/src/ is the state (clock, studio and adoption) and the panels.

Of Stet's parts it uses the look, icons, extra/data_table, extra/zoomable, extra/undo and
widgets/shortcuts. It leaves extra/panes, since the notes need just one width, and widgets/tabs, since
the order and the survey are read together. It leaves tooltips, since selecting a hill always shows
its name, and dialogs and toasts, since no step needs confirming and the result stays in its panel.
