# The Overeager Undo Spell

The wizard's teapot is in pieces, and he's on his way home. Your wand swings to and fro, and rewinds
whatever it points at while you hold the button. Whatever depended on an undone event comes undone
too, so hold on a moment too long, and the tea cozy is a sheep and supper is a pumpkin.

The game is a web page of HTML and SVG, written in Stet.

## Mend your first room

You need Stet, and Node 22.15 or later. Run this in the project's folder:

    stet run --watch

1. Open <http://127.0.0.1:8080/?evening=monday&room=1>. The cozy's loose loop has smashed the teapot
   and tangled the supper.
2. Wait for the wand to light up the Cozy, on the far right.
3. Hold Space for just over half a second, and let go as soon as the teapot is whole.

The page shows three stars and says "As if it never happened", and then "That took 1 rewind, and
can't be done in fewer."

## The rules

### The spell

Each thing's history is a string of beads, one for each event. Accidents are red, and a precious
event has a gold heart. Threads lead from an event to what depended on it, and those that end at a
heart are gold.

- Hold the button, or Space, to rewind the thing that the wand points at. If two keys or fingers hold
  it, the spell lasts until both let go. Outside the help, Space only ever casts, so press other
  buttons with Enter.
- A rewind undoes the thing's newest event that still stands, which is the bead nearest the wand.
  **It also undoes everything that depended on that event, and nothing else.**
- **No event is undone twice,** until restarting the room brings them all back.
- A hold's first rewind comes after 520 ms on one thing, and each later one takes 80 ms less, down to
  240. Every rewind is counted, and a thing with no history left costs none.
- A thing is **unmade** once any step in its making has been undone.

### A round

The wizard sets out at your first press, and waits while the help is open or the tab is hidden. The
clock shows the seconds left, rounded up. The round ends when he arrives, or when you let go with the
room mended or the teapot unmade, and nothing in it changes after that. A key that's still held
doesn't dismiss the result.

- You earn one star if no accident is left and the teapot isn't unmade. That counts even if the
  button is still held when the wizard arrives.
- You earn a second if you also lost nothing precious.
- You earn a third if you also made **par**, the fewest rewinds that can earn two.

**Every room can be mended without touching the events marked as precious.** Each has a smashed
teapot and something precious, and the help has an answer that earns all three stars.

After a round that earns a star, the result lists what you unmade, from left to right. With two or
three stars, the wizard remarks on the first. That costs no star.

### What's precious

**The knitting and the supper** are always precious, so unmaking either loses its heart, though the
round goes on. Each has one heart, on the scarf or the dumplings if they're there, and otherwise on
the casting on or the simmering. You may unmake any other thing that has no heart, and spotting that
shortcut is part of the puzzle.

Before the first press, the button beside a thing's history makes it your **favorite**. The last step
in its making gets a heart that's named for it, as in "the owl", and that's precious like any other.

- There's one favorite at most. Choosing another moves the heart, and the same button takes it off,
  which gives back the room as it was dealt.
- From the first press until the room is begun again, it can't be changed. Restart and Try again keep
  it, and moving on to another room drops it.
- Par and the answer spare it. In a few rooms that takes one more rewind, so par goes up, and the
  wizard's walk is longer to match. Your stars count as usual.
- A thing is refused if it has a heart already, if it has a flaw, or if the room can't be mended
  without unmaking it. The page then says why under the button, and nothing changes.

### Evenings and nights

There are seven evenings and three nights, all open from the start. Each has 9,999 numbered rooms,
which are generated from twelve things. The nights have Friday's pace, and shared pasts that the week
doesn't have.

Only the nights have flaws. A **flaw** is a step in a thing's making that went wrong, and that led to
an accident, directly or through mischief. It's no accident itself, so it may still stand in a mended
room. A thing has one flaw at most, and a flawed thing has no heart and gets up to no mischief of its
own. No flaw accounts for all of a room's accidents.

A step is **shared** if a heart on another thing depends on it with no mischief in between. There are
two kinds of flaw, which look alike and are always the second step of a making:

- One that **must go** is undone by every way of earning two stars. The step just before it is shared,
  so one rewind too many loses a heart.
- One that **must stay** is shared itself, so its trouble has to be cut further down.

| Night | Things | Par as dealt | Flaws that must go | Flaws that must stay |
|-|-|-|-|-|
| Dusk | 6 | 3 | 1 | 0 |
| Midnight | 7 | 4 | 1 | 1 |
| Dawn | 7 | 4 | 1 | 1 |

Dawn also has a **lure**. Of the beads whose forecast at the start loses nothing precious, take those
that mend the most accidents per rewind. Rewinding to any of them first puts par out of reach.

### Forecasts

Point at a bead, tap it, or Tab to its line in a history, and a **forecast** tells you what rewinding
to it would undo. After a rewind, the caption reports what did go. If no heart goes, they say "losing
nothing precious", or "nothing else precious" once the knitting, the supper or the favorite is unmade.
There's no forecast once the round is over.

A finger gets the bead or line that it came down on, unless it scrolls the page. Its forecast stays
until the next press, choice or turn of the screen. A mouse chooses only by moving. The page stays
still as either of them chooses.

### What's in sight

These hold on screens from 320 by 568 up, either way round.

- The whole room, the button and the seconds left are scrolled into sight as a round begins, at every
  press, and when the screen is turned, even before the first press. That doesn't break a hold. At
  other times, and once the round is over, the page stays where it's scrolled.
- In one column, the seconds left, the rewinds and par are above the button during play.
- A forecast shows whole, together with its bead or line. It's in the caption if all of it fits on
  the screen there. Otherwise it's pinned to the top or bottom of the screen, clear of the beads or
  the history and of the button, and a tap on it puts it away. If neither edge is clear, it takes the
  one that's farther from what was chosen.
- A thread and its arrowhead touch only its own two beads, and both of its ends show. Where it can't
  bow round, it breaks off on either side of a bead, or passes behind the apprentice.

### Addresses and saved stars

The address names the room and any favorite, as in `?evening=monday&room=1&favorite=cozy`, and always
opens the same room, so you can send it to a friend. A favorite that can't be had is left out. An
address with no evening opens the first of the ten that has no star, or else Dawn, and one with no
room opens a random one.

The browser keeps your best stars for each evening and night, and a round never lowers them or changes
another's. A saved score below 0 or above 3 counts as none. If the save can't be read at all, every
score is lost.

## What's proved, and what's only tested

`stet prove` proves these, for any history and any rewinds. The claims rest on undoing.stet and on
`stems_from` in events.stet, which say what rewinding means and share no code with the game.

- A rewind undoes just what the rules say, and never undoes an event twice (timeline.stet).
- Only a held wand rewinds, and then only its target, by one event at a time. The timing, the count of
  rewinds, the seconds left, the start and end of a round and its stars all follow the rules, and the
  answer earns three (round.stet and verdict.stet).
- Par is the fewest rewinds, with or without a favorite (solver.stet, dealer.stet and favorite.stet).
- Nobody earns a second star after unmaking the knitting, the supper or the favorite. Nor does anyone
  who left a flaw that must go, or undid one that must stay (round.stet and flaws.stet).
- Choosing a favorite changes one event, taking it off restores the room, and neither can be done
  after the first press. A thing is refused just when the rules say, though it's only tested that the
  button goes by that (favorite.stet).
- Once the save has been read, its scores are counted and recorded by the rules, and the right evening
  is picked for an address that names none (progress.stet).
- A forecast or a report has the right events, accidents and hearts (forecast.stet).
- A note is only played once the speaker has said that it's awake (sound.stet).

The following are checked whenever a room is dealt or given a favorite, and it's proved that no room
exists without passing (room.stet). The dealer throws away a story that fails, and writes another.

- The answer mends the room, and loses nothing precious.
- The teapot is smashed, something is precious, and the shelves hold each thing that has a history,
  once, and nothing else.
- Unmaking the knitting, the supper or the favorite loses that thing's own heart.
- Each flaw is one of the two kinds, on a thing with no heart and no other flaw. As it's dealt, a room
  has the right number of each (dealer.stet).

The proofs don't say that the code never hangs or crashes, and they cover the rules but not the page
that uses them. `stet test` tries the rest, and the scripts in slow/ try some of it in every room.

- Dealing ends, and an address opens the room that it always has, apart from its wording. The tests
  have fingerprints of 400 rooms, and `slow/every_room.sh` has them all.
- The nights have their lure and the right number of things, and each flaw leads to an accident. A
  plain model tries every way to play 150 rooms, and `slow/every_night.sh` gives it them all. Any of
  nine things can have the flaw that must go.
- A favorite never fails a room's checks, is refused for the right reason, raises par by one at most,
  and leaves a night its flaws and its lure. The model tries every thing in 108 rooms, and
  `slow/every_favorite.sh` in them all.
- Threads keep clear of other beads in 200 rooms, and `slow/every_thread.sh` tries them all.
- A story's causes and hearts are the ones that its words tell of. The proofs take them as they're
  listed.
- The lessons from Monday to Thursday are true of 300 rooms each.
- The wand swings as it should, and a player who's a fifth of a second slow can follow the answer in
  time, in 80 rooms.
- The page hands the rules the right presses, time, pace, room and favorite. That covers the keys,
  mouse and touch, the pauses, the address, and saving, from two tabs at once too.
- The page shows the right beads, threads, counts and endings, and words its forecasts and the
  wizard's remarks correctly.
- Choosing a bead or a line works on three phones and a desktop, and "What's in sight" holds on both
  sides of the sizes at which the layout changes.
- A chime that can't sound when it's due is dropped, and the others do sound, on a fake speaker.

The drawings, the stories' wording and the threads' boldness are only checked by eye. So is the rule
that no scroll bar comes in to move the beads.

## Limits

- Stet's pages are experimental, and this one has only been tried in Chromium. Touch has only been
  tried in its emulation, with the page not zoomed.
- Timing the wand takes sight, so the game can't be played with a screen reader alone.
- With reduced motion, the floating notices such as "Un-smashed!" don't show. The caption and the
  lists still tell what happened.
- Nobody has listened to the chimes.

## Where things are

All of the code is in site/src, and `stet release` writes the site to site/dist.

| Files | What they hold |
|-|-|
| events, timeline, flaws, room, favorite, wand, round, verdict, progress | The rules, with no vars or views |
| undoing, distance | Definitions and lemmas for the proofs, which never run |
| things, lore, mischief, story, evenings, cast, trouble, solver, lure, dealer | How rooms are invented |
| choice, condition, forecast, sorts, layout, threads, remarks, words | Plain functions that work out what to show |
| game, address, inspection, scrolling, page_height, sound, speaker | The page's state, and what it asks of the browser |
| app, views/, art/ | The views and the drawings |
| NAME.tests | The tests of NAME.stet. nights.tests checks the nights' rooms, and model.tests and samples.tests are shared |
| page_tests/ | The tests that open the page, with a file for each subject. They share player.tests and screen.tests |

The page uses Stet's look, icons, dialog and tabs, and leaves out these parts that might have fitted:

- **shortcuts** hears a key being pressed, and the one key here has to be held and let go.
- **toasts** and **tooltips** appear in a corner or over the neighboring beads. News belongs on the
  thing that it's about, and a forecast mustn't hide the threads.
- **floating** puts a box against its anchor, where a forecast would cover the next bead, line or
  picture that a finger wants.
- **extra/undo** steps through versions of a whole document, and the spell picks out single events.
- **extra/zoomable** would hide part of the wand's swing, which has to stay in view.
