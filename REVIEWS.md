# Reviews

## 8 January 2027, of 5faf71e

I found one small bug, in the keyboard's rule. I found none in the race, the shadows, the pink, the
survey or the schemes. Steps are at 1440 by 860, from empty storage, unless they say otherwise.

### What I tried

All but the first were on the built page, in Chromium.

- 3,000 rerouted races, 250 for each hill, many with pins at the edges of their bands. None panicked, and
  no hill zigzagged on the spot, crept for over a day, or waited in the sun with room to go south.
- 1,200 random steps: dates, selections, pins, schemes, pencil, Undo and resizing. After each, a hill was
  stalled just when a drawn shadow covered its sundial, the pink agreed, and the printed days added up.
  At 80 of them, the model's markup and the panels' figures were the same as in a fresh tab.
- Pins by mouse, touch and keys: zoomed, while playing, with two fingers, and with the wheel or the right
  button in the middle of a drag. Pins at the far corners in 20 windows, and lettering in 18.
- Schemes in two tabs, with storage full, after Back, and after killing the browser. Damaged saved routes.
- All 39 thefts of the original race, pressed in four windows. Each has pink on the sundial's middle.

### Bug

**1. "Adopt instead" by keyboard moves pins without showing them.**
- Input: adopt Out Law, and press Down three times on pin 1. Press "Zoom in" twice. Select Vic Tor in the
  list, focus "Adopt instead", and press Enter or Space.
- Right answer: "Whole table", unzoomed. README.md says that the keyboard never moves a pin without showing
  it, and that this goes "for Enter or Space on a button that moves pins". Undoing this same step by Ctrl+Z
  does unzoom, and so does Enter on another hill's scheme.
- What it did: all four pins moved to Vic Tor's route, and the race changed. The view stayed at four
  times, with pins 1 and 4 outside the frame and no hill in sight. Nothing is lost, and Undo works.

### For the owner to decide

1. **Should the pink differ from the grey in more than hue?** With Chromium's imitation of deuteranopia,
   a red-green color blindness, I could hardly find it at Tumble Down's theft 4. With protanopia it's a
   plain blue.
2. **Should the sundial show when a theft is pressed?** README.md says that it may be hidden. Its middle is
   behind a name or a nearer hill in 8 of the original race's 39 thefts, and in 9 at 390 by 800. At Out
   Law's theft 2 it's behind Impos Tor, though the thief is Sod’s Law. In low or square windows, "The hills"
   can also put a sundial under the date or the buttons, as it does Specta Tor's at 844 by 390 on
   17 November, after Down three times on Out Law's pin 1.
3. **Should pins that the keyboard brings back be shown too?** Adopt Out Law, press Down three times on
   pin 4, choose "The hills", give it up, and press Ctrl+Z. The race changes, and pins 2 to 4 return outside
   the frame. Enter on a scheme, with no hill adopted, does the same. The rule speaks only of moving a pin.
4. **Should pins that aren't kept as a scheme outlast a crash?** I killed the browser a few seconds after
   adopting a hill and moving a pin. The schemes came back, but no hill was adopted.
5. **Should only the current thief's theft be highlighted?** Press Tumble Down's theft 4. The pink is Any
   Howe's alone, but Bye Law's theft 3 is highlighted too, in the survey and on the model, since its dates
   span that day.

## 8 January 2027, a second review, of 44f6ad9

I found two bugs, and each shows only with a setting that people with poor sight use. I found none in
the race, its figures or the storing of schemes. The code is as it was at the review above, so that
one's bug and questions still stand. Steps are at 1440 by 860, from empty storage, unless they say otherwise.

### What I tried

All of it was on the built page, in Chromium, with the settings imitated through its DevTools protocol.

- Dark mode, forced dark mode, both high-contrast themes, larger default fonts, and windows from 50 by 50
  to 5120 by 700.
- The proved rules, read back from the page at every tick of four rerouted races. No hills overlapped or
  left the table, and no shaded one moved. The doings, the order, the finishes, the tick at which the
  races part and the "Now" column of all twelve tables agreed with what was drawn.
- Double clicks on the buttons that adopt, undo, keep, open and remove, and a held Enter on six buttons.
  Ctrl+Z with the focus all over the page, and on a Russian keyboard. Back, with the page no longer cached.
- Killing the browser a second after removing a scheme, putting it back or reusing its letter, and then
  reopening one tab or two. Storage that's refused altogether. Two tabs keeping at the same millisecond.
- Pins at the table's near edge in 150 windows, each for mouse and for touch. Each hill's selected name on
  21 dates in seven windows. None was under the date or a button.
- 150 moves of a pin, and undoing them all. Memory went from 9 to 11 MB.

### Bugs

**1. In a dark high-contrast theme, the hills' names are white on white.**
- Input: open the page with forced colors and a dark scheme, as Windows's dark contrast themes give. In
  DevTools' Rendering panel, that's `forced-colors: active` and `prefers-color-scheme: dark`.
- Right answer: twelve names that can be read, as they can in a light contrast theme and in plain dark
  mode. README.md has the names there to be read, and cousins look alike without them.
- What it did: all twelve were white letters in a white halo. Eleven vanished into the white table, and
  Some Howe's was a blur against the floor. Only a selected hill's red name, the pencil names and the notes
  can be read.

**2. With a larger default font, schemes print over the order, and buttons can't be pressed.**
- Input: set the browser's font size to "Very large", which is 24 pixels, at 1366 by 768. Adopt Out Law.
  Five times, press Down on pin 1 and keep the scheme. Give it up, and click the middle of scheme E's row.
- Right answer: scheme E opens, since README.md says "Press its row to open one". Its row and the order
  can both be read, as they can with the usual font.
- What it did: the list's second column ran out from under the ruler, and printed over the running order.
  The click selected Any Howe and opened nothing, and so did a click on E's remove button. The keyboard
  still opens it, and nothing is lost.
- With eight schemes, the remove buttons of E to H are also out of reach at 1440 by 860, and with the
  "Large" font, of 20 pixels, at 1280 by 720.
- With "Very large", "Whole table" also covers "Zoom in", even at 1920 by 1080 and with no schemes. A
  click there changes the view, and doesn't zoom.

### For the owner to decide

1. **Should a theft and its note be shown while the model is zoomed in?** Press "Zoom in" once, select Know
   Howe, and press its theft 3. The date changes, but its sundial and the thief are outside the frame. The
   sundial is outside in 4 of the original race's 39 thefts. No note's number is in the frame in any of
   them, so the leaders run off the top to nothing. README.md says that the model has notes on the longest
   thefts "that are in view", and doesn't say that this means before any zooming.
