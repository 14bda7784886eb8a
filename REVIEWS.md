# Reviews

## 8 January 2027, of 5faf71e

I found one small bug, in the keyboard's rule. I found none in the race, the shadows, the pink, the
survey or the schemes. Steps are at 1440 by 860, from empty storage, unless they say otherwise.

### What I tried

All but the first were on the built page, in Chromium.

- 3,000 rerouted races, 250 for each hill, many with pins at the edges of their bands. None panicked, and
  no hill zigzagged on the spot, crept for over a day, or waited in the sun with room to go south.
- 1,200 random steps: dates, selections, pins, schemes, pencil, Undo and resizing. After each, a hill was
  stalled just when a drawn shadow covered its sundial, the pink agreed, and the printed days added up.
  At 80 of them, the model's markup and the panels' figures were the same as in a fresh tab.
- Pins by mouse, touch and keys: zoomed, while playing, with two fingers, and with the wheel or the right
  button in the middle of a drag. Pins at the far corners in 20 windows, and lettering in 18.
- Schemes in two tabs, with storage full, after Back, and after killing the browser. Damaged saved routes.
- All 39 thefts of the original race, pressed in four windows. Each has pink on the sundial's middle.

### Bug

**1. "Adopt instead" by keyboard moves pins without showing them.**
- Input: adopt Out Law, and press Down three times on pin 1. Press "Zoom in" twice. Select Vic Tor in the
  list, focus "Adopt instead", and press Enter or Space.
- Right answer: "Whole table", unzoomed. README.md says that the keyboard never moves a pin without showing
  it, and that this goes "for Enter or Space on a button that moves pins". Undoing this same step by Ctrl+Z
  does unzoom, and so does Enter on another hill's scheme.
- What it did: all four pins moved to Vic Tor's route, and the race changed. The view stayed at four
  times, with pins 1 and 4 outside the frame and no hill in sight. Nothing is lost, and Undo works.

### For the owner to decide

1. **Should the pink differ from the grey in more than hue?** With Chromium's imitation of deuteranopia,
   a red-green color blindness, I could hardly find it at Tumble Down's theft 4. With protanopia it's a
   plain blue.
2. **Should the sundial show when a theft is pressed?** README.md says that it may be hidden. Its middle is
   behind a name or a nearer hill in 8 of the original race's 39 thefts, and in 9 at 390 by 800. At Out
   Law's theft 2 it's behind Impos Tor, though the thief is Sod’s Law. In low or square windows, "The hills"
   can also put a sundial under the date or the buttons, as it does Specta Tor's at 844 by 390 on
   17 November, after Down three times on Out Law's pin 1.
3. **Should pins that the keyboard brings back be shown too?** Adopt Out Law, press Down three times on
   pin 4, choose "The hills", give it up, and press Ctrl+Z. The race changes, and pins 2 to 4 return outside
   the frame. Enter on a scheme, with no hill adopted, does the same. The rule speaks only of moving a pin.
4. **Should pins that aren't kept as a scheme outlast a crash?** I killed the browser a few seconds after
   adopting a hill and moving a pin. The schemes came back, but no hill was adopted.
5. **Should only the current thief's theft be highlighted?** Press Tumble Down's theft 4. The pink is Any
   Howe's alone, but Bye Law's theft 3 is highlighted too, in the survey and on the model, since its dates
   span that day.
