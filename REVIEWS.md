# Reviews

## 2027-01-08, at 2ef6a2f

I found one small bug, in the layout, and none in the rules, the stars or the saving.

### The bug

**In a short window, a history's line shows no forecast.**

- **Input:** in a window of 1093 by 500, open `?evening=monday&room=1`, and press Tab until "Thrown
  on the wheel" has the focus. That's about what a 1366 by 768 laptop has at 125%.
- **Right answer:** "3 rewinds would undo 3 events, mending 1 accident and losing the teapot." is in
  sight. README.md says to "Tab to its line in a history to see what would go", and that's the only
  way to get a forecast by keyboard.
- **What it did:** the line is highlighted, but the forecast is 170 px above the top of the window,
  and the teapot's beads are out of sight too. The line and its forecast never fit on the screen
  together, so the player has to scroll up after every Tab. It's the same at 844 by 390, and in
  Sunday 1 at 640 by 360 and 320 by 568. At 1280 by 600 and 683 by 650 the forecast shows.

### For the owner to decide

- **The mouse can change which thing the Favorite button is for, on its way there.** At 1280 by 800 in
  Tuesday 34, click the owl's shelf, move straight to Favorite and click: "The knitting has a heart
  already." Each bead that the pointer crosses opens its own history. That happened in three tries
  of five. The heading beside the button does name the new thing.
- **After choosing a favorite in a short window, Space starts the wizard with the shelves out of
  sight.** At 1093 by 500, choose one by keyboard and press Space. The page stays down at the
  histories, where neither the wand's target nor the seconds left can be seen.
- **Some rooms offer no favorite.** That was 58 of 900 night rooms, and 14 of 2,100 in the week.
- **The game can't be played with a screen reader alone,** as README.md says. I had none to try.

### What I tried

- **The proved rules, against a model of my own,** in rooms 1 to 150 and 9850 to 9999 of all ten
  evenings and nights, with each thing as the favorite. Par, the answer, each refusal and Dawn's lure
  all agreed.
- **36 rounds of the built page in Chromium, in real time,** some by the answer and the rest at random,
  after moving the favorite about and sometimes reloading. The undone beads, 119 forecasts, the gold
  threads, the stars, "To make again", the address, Try again and the saved scores all agreed with
  that model.
- **Input:** holds and taps by touch on phones and a tablet, a tap as the wizard arrives, a double
  click on Favorite, Space with the focus all round the help, and hiding the tab during a hold.
- **Addresses:** rooms 9999, 10000, +1, 007 and a huge one, bad escapes, capitals, two favorites, and
  a favorite that has to go or that raises par.
- **Storage:** when it's full or blocked, play goes on and the page says that it couldn't save. A
  save that's cut short, or that has a score of 2.5, shows no stars on any evening, and a copy of it
  is kept at the next save. The game itself never writes one like that.

I didn't try another browser or a real phone, or listen to the chimes.

## 2027-01-08, a second look, at 64b8f9e

I looked where the review above didn't, and found two bugs, both in getting a forecast by touch. I saw
them in the released page, with Chromium's touch emulation. The bug above is still open.

### The bugs, worst first

**1. On a phone, tapping the first bead of a history shows no forecast.**

- **Input:** on a touch screen of 390 by 844, open `?evening=monday&room=1`, and tap the very middle
  of the bead nearest the Cozy's shelf, "Wool spun into yarn".
- **Right answer:** "4 rewinds would undo 13 events, mending 2 accidents and losing the supper, the
  knitting and the shoelaces." A mouse gets that in a window of the same size. README.md and the help
  both say that tapping a bead shows what would go.
- **What it did:** the shelf flashed and its history opened, but there was no forecast, and one that
  had been showing was cleared. The caption still said "Point at a bead to see what would go." Tapping
  again or pressing for longer did the same. The bead's line in the history does work.
- **How often:** with a touch of radius 12 px, it was every thing's first bead in Monday 1 and
  Sunday 1, at 390 by 844, 360 by 740 and 320 by 568. At 390 by 844, it was 5 beads in Dusk 1 and 6 in
  Dawn 1. Some fail on a sideways phone too, and some with a radius of 1 px. None failed on a tablet
  of 820 by 1180, either way round. These beads matter, since many shared pasts begin at one, and
  the step before a flaw is always one.

**2. On the smallest phone, a tap on one line of a history can choose the next.**

- **Input:** on a touch screen of 320 by 568, open `?evening=sunday&room=1`, tap the knitting's tab,
  and scroll to the bottom. Tap the middle of each of its first three lines in turn.
- **Right answer:** the third tap chooses "Knitted into Gran's birthday scarf", whose forecast loses
  the knitting.
- **What it did:** it highlighted the fourth line, "Lost its ball to the frog's belly flop", and the
  forecast was "1 rewind would undo 4 events, mending 3 accidents and losing nothing precious." Only
  the end of that is on the screen. It happened on all three tries, but not at 360 px or wider.

### For the owner to decide

- **Tuesday's lesson misleads in about one room in five.** It says "One rewind at the root undoes a
  whole chain." In 212 of rooms 1 to 1,000, one rewind at each root doesn't mend the room, in either
  order. In Tuesday 7, the root is under the spellbook's own accident. Rewinding to both roots takes
  Spellbook, Spellbook and Cozy, and earns two stars. Par needs the chain cut at the cat.
- **On a short upright phone, the round opens with the clock out of sight.** At 390 by 664, 375 by 667
  and 360 by 640, the seconds left are below the screen, and at 375 by 553 so is all of a tapped
  bead's forecast. The player has to scroll down. README.md promises only the room and the button.
- **Turning a phone on its side during a round hides half of the room,** while the wizard walks on.
  That was from 390 by 844, in Sunday 1.
- **With reduced motion, the notices such as "Un-smashed!" never show.** The caption and the lists
  still tell what happened.

### What I tried

- **Touch and hover:** every bead of four rooms, and every line of four rooms' histories, on screens of
  several sizes. Hovering over a line never made the page flicker.
- **Windows and settings:** 22 sizes from 320 by 568 to 3840 by 2160, a 24 px default font, forced
  colors, a light theme and reduced motion. The room and the button always opened in sight.
- **Stories:** in rooms 4001 to 4200 of all ten, each thing that an event names is among its causes,
  all mischief leads to an accident, and no two hearts share a name. What the lessons say is in the
  room on Monday, Wednesday, Thursday and Midnight was there. In 200 of those rooms, the page's
  histories matched the native build's word for word.
- **Interrupted holds:** Tab with Enter held, Restart with Space held, turning the phone, losing the
  focused line, and leaving the page and coming back. The button never stuck.
- **Speed:** 900 presses of Favorite in the largest rooms took 40 ms at most. With the processor six
  times slower, Sunday 1 opened in 1.4 s and drew about 30 frames a second. Memory hardly grew over
  450 new rooms in one tab.

I had no real phone and no other browser, so the two bugs may differ there, and I didn't listen to the
chimes.
