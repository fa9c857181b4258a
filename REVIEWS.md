# Reviews

## 2027-01-08, at 2ef6a2f

I found one small bug, in the layout, and none in the rules, the stars or the saving.

### The bug

**In a short window, a history's line shows no forecast.**

- **Input:** in a window of 1093 by 500, open `?evening=monday&room=1`, and press Tab until "Thrown
  on the wheel" has the focus. That's about what a 1366 by 768 laptop has at 125%.
- **Right answer:** "3 rewinds would undo 3 events, mending 1 accident and losing the teapot." is in
  sight. README.md says to "Tab to its line in a history to see what would go", and that's the only
  way to get a forecast by keyboard.
- **What it did:** the line is highlighted, but the forecast is 170 px above the top of the window,
  and the teapot's beads are out of sight too. The line and its forecast never fit on the screen
  together, so the player has to scroll up after every Tab. It's the same at 844 by 390, and in
  Sunday 1 at 640 by 360 and 320 by 568. At 1280 by 600 and 683 by 650 the forecast shows.

### For the owner to decide

- **The mouse can change which thing the Favorite button is for, on its way there.** At 1280 by 800 in
  Tuesday 34, click the owl's shelf, move straight to Favorite and click: "The knitting has a heart
  already." Each bead that the pointer crosses opens its own history. That happened in three tries
  of five. The heading beside the button does name the new thing.
- **After choosing a favorite in a short window, Space starts the wizard with the shelves out of
  sight.** At 1093 by 500, choose one by keyboard and press Space. The page stays down at the
  histories, where neither the wand's target nor the seconds left can be seen.
- **Some rooms offer no favorite.** That was 58 of 900 night rooms, and 14 of 2,100 in the week.
- **The game can't be played with a screen reader alone,** as README.md says. I had none to try.

### What I tried

- **The proved rules, against a model of my own,** in rooms 1 to 150 and 9850 to 9999 of all ten
  evenings and nights, with each thing as the favorite. Par, the answer, each refusal and Dawn's lure
  all agreed.
- **36 rounds of the built page in Chromium, in real time,** some by the answer and the rest at random,
  after moving the favorite about and sometimes reloading. The undone beads, 119 forecasts, the gold
  threads, the stars, "To make again", the address, Try again and the saved scores all agreed with
  that model.
- **Input:** holds and taps by touch on phones and a tablet, a tap as the wizard arrives, a double
  click on Favorite, Space with the focus all round the help, and hiding the tab during a hold.
- **Addresses:** rooms 9999, 10000, +1, 007 and a huge one, bad escapes, capitals, two favorites, and
  a favorite that has to go or that raises par.
- **Storage:** when it's full or blocked, play goes on and the page says that it couldn't save. A
  save that's cut short, or that has a score of 2.5, shows no stars on any evening, and a copy of it
  is kept at the next save. The game itself never writes one like that.

I didn't try another browser or a real phone, or listen to the chimes.
