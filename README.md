# The Overeager Undo Spell

The wizard's teapot is in pieces, and he's on his way home. Your wand swings to and fro, and rewinds
whatever it points at while you hold the button. Whatever depended on an undone event comes undone
too, so hold on a moment too long, and the tea cozy is a sheep and supper is a pumpkin.

It's a web page of HTML and SVG, written in Stet. Stet's pages are experimental, and this one has
only been tried in Chromium.

    stet run --watch    # serves it, and needs Node 22.15 or later
    stet test           # runs the tests
    stet prove          # proves the claims
    stet release        # writes the site to site/dist

## How to play

- **Hold the button, or Space,** as the wand passes a thing. Its history is a string of beads, and
  the one nearest the wand goes first. Each rewind in a hold comes sooner than the last, up to a limit.
- **Undo the red accidents and spare the gold hearts,** and then let go. Arrows lead from an event to
  what depended on it. Point at a bead, tap it, or Tab to its line in a history to see what would go.
- **Take your time at first.** The wizard sets out at your first press, and waits while the help is
  open or the tab is hidden.
- **Earn a star** for mending the room, a second for losing nothing precious, and a third for using
  the fewest rewinds. Turning the teapot back into clay doesn't count as mending it.

There are seven evenings, each with 9,999 numbered rooms that are generated from twelve things. The
address names the room, so you can send it to a friend, and the help has its answer. Your best stars
are kept in the browser. Outside the help, Space only ever casts, so press other buttons with Enter.

## The rules that it keeps

These are proved, for any history and any rewinds:

- **Undoing an event also undoes everything that depended on it, and nothing else.** The event that a
  rewind strikes is the newest of that thing's that still stands (timeline.stet).
- **No event is undone twice** (timeline.stet). Restarting a room begins a fresh timeline.
- **Every room can be mended without touching the events marked as precious** (room.stet). Each room
  carries a list of rewinds that does so. This is checked whenever a room is made, and the proof says
  that no room exists without passing. The dealer throws away a story that fails, and writes another.
- Nothing is rewound unless the button is held, and then only the wand's target, by one event at a
  time (round.stet).
- Two stars or more are only given for a room with no accident left and nothing precious lost
  (verdict.stet), and recording a round never lowers a best score (progress.stet).

These are only tested:

- That dealing always ends. `slow/every_room.sh` deals every room, which takes about ten minutes.
- That holding does rewind, and how soon, and that a player who's a fifth of a second slow can follow
  a room's answer before the wizard is home. That's tried on eight rooms of each evening.
- That par is the fewest rewinds possible, which is compared with a search of every sequence on small
  histories, and that an unmade teapot earns no stars.
- What the page shows and does: the beads, threads, forecasts, counts and endings, the keys, mouse and
  touch, and saving.

The drawings and the wording of the stories were checked by eye. The chimes play without error in a
test, but nobody has listened to them. Timing the wand takes sight, so the game can't be played with
a screen reader alone.

## Where things are

All of the code is in site/src.

| Files | What they hold |
|-|-|
| events, timeline, room, wand, round, verdict, progress | The rules, with no vars or views |
| things, lore, mischief, story, evenings, solver, dealer | How rooms are invented |
| choice, condition, forecast, layout, threads, remarks, words | Plain functions that work out what to show |
| game, inspection, sound | The page's state |
| app, views/, art/ | The views and the drawings |

It uses Stet's look, icons, dialog and tabs, and leaves out these parts that might have fitted:

- **shortcuts** hears a key being pressed, and the one key here has to be held and let go.
- **toasts** and **tooltips** appear in a corner or over the neighboring beads. News belongs on the
  thing that it's about, and a forecast mustn't hide the threads, so it goes under the picture.
- **extra/undo** steps through versions of a whole document, and the spell picks out single events.
- **extra/zoomable** would hide part of the wand's swing, which has to stay in view.
