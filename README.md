# The Overeager Undo Spell

The wizard's teapot is in pieces, and he's on his way home. Your wand swings to and fro, and rewinds
whatever it points at while you hold the button. Whatever depended on an undone event comes undone
too, so hold on a moment too long, and the tea cozy is a sheep and supper is a pumpkin.

It's a web page of HTML and SVG, written in Stet. Stet's pages are experimental, and this one has
only been tried in Chromium.

    stet run --watch    # serves it, and needs Node 22.15 or later
    stet test           # runs the tests
    stet prove          # proves the claims
    stet release        # writes the site to site/dist

## The owner's decisions

- **The knitting and the supper are always precious.** The scarf or the dumplings have the only heart
  where they're there, and otherwise it's on the casting on or the simmering. Losing it doesn't end
  the round.
- **An answer may unmake any other thing that has no heart.** Spotting that shortcut is part of the
  puzzle.
- **A room that's mended when the wizard arrives counts,** even with the button still held.

## How to play

- **Hold the button, or Space,** as the wand passes a thing. Its history is a string of beads, and
  the one nearest the wand goes first. Each rewind in a hold comes sooner than the last, up to a
  limit.
- **Undo the red accidents and spare the gold hearts,** and then let go. Arrows lead from an event to
  what depended on it, and every thread that ends at a heart is gold. Point at a bead, tap it, or Tab
  to its line in a history to see what would go.
- **Take your time at first.** The wizard sets out at your first press, and waits while the help is
  open or the tab is hidden.
- **Earn a star** for mending the room, a second for losing nothing precious, and a third for using
  the fewest rewinds. Turning the teapot back into clay doesn't count as mending it.
- **The wizard notices what you unmade.** After a round that earns a star, the result lists each thing
  that has any making undone, from left to right. With two or three stars, he remarks on the first.
  It costs no star.

There are seven evenings and three nights, each with 9,999 numbered rooms that are generated from
twelve things. The address names the room, so you can send it to a friend, and the help has its
answer. Your best stars are kept in the browser, and a bare address opens the first of the ten that
has none, or else Dawn. Outside the help, Space only ever casts, so press other buttons with Enter.

## What's in sight

This holds on screens from 320 by 568 up, either way round.

- **The whole room, the button and the seconds left** are scrolled into sight as a round begins, at
  every press, and when the screen is turned. That doesn't break a hold. At other times, and once the
  round is over, the page stays where it's scrolled. In one column, the seconds left, the rewinds and
  par are above the button during play.
- **A forecast shows whole, together with its bead or line.** It's in the caption by the button if
  all of it fits on the screen there. Otherwise it's pinned to the top or bottom of the screen, clear
  of the beads or the history and of the button. If neither edge is clear, it takes the one that's
  farther from what was chosen. There are no forecasts once the round is over.
- **A finger gets the bead or line that it came down on,** unless it scrolls the page. The forecast
  stays until the next press, choice or turn of the screen, and a tap on a pinned one puts it away.
  A mouse chooses only by moving. The page stays still as either of them chooses.

## A favorite

Before the first press, the button beside a thing's history makes it the **favorite**. The last step
in its making gets a heart that's named for it, as in "the owl", and that's precious like any other.

- There's one at most. Choosing another moves the heart, and the same button takes it off.
- From the first press until the room is begun again, it can't be changed.
- Restart and Try again keep it, and moving on to another room drops it.
- The address names it, as in `?evening=monday&room=1&favorite=cozy`.
- **Par and the answer spare the favorite.** In a few rooms that takes one more rewind, so par goes
  up, and the wizard's walk is longer to match. Stars count toward the evening's best as usual.

A thing can't be the favorite if it has a heart already, if it has a flaw of either kind, or if the
room can't be mended without unmaking it. The page then says why, and nothing changes. An address that
names such a thing, or anything that's not in the room, opens the room with no favorite.

## The nights

At night, the trouble was made in. A **flaw** is a step in a thing's making that went wrong, and that
led to an accident, directly or through mischief. It's no accident itself, so it may still stand in a
mended room. A thing has one flaw at most, and a thing with a heart has none.

A step is **shared** if a heart on another thing depends on it with no mischief in between. The two
kinds of flaw look alike:

- One that **must go** is undone by every way of earning two stars. The step just before it is shared,
  so one rewind too many loses a heart.
- One that **must stay** is shared itself, so its trouble has to be cut further down.

| Night | Things | Par, with no favorite | Flaws |
|-|-|-|-|
| Dusk | 6 | 3 | One that must go |
| Midnight | 7 | 4 | One that must go, and one that must stay |
| Dawn | 7 | 4 | As at Midnight, with a lure |

**The lure:** of the beads whose forecast at the start loses nothing precious, take those that mend
the most accidents per rewind. Rewinding to any of them first puts par out of reach.

The nights are open from the start, and the wand swings at Friday's pace. They have shared pasts that
the week doesn't, since the week's addresses have to open the rooms that they always have. A flaw is
always the second step of a making, so its place doesn't tell which kind it is. No flaw accounts for
all of a room's accidents, and a flawed thing gets up to no mischief of its own.

## The rules that it keeps

These are proved, for any history and any rewinds. The claims rest on undoing.stet and on
`stems_from` in events.stet, which say what rewinding means and share no code with the game.

- **Undoing an event also undoes everything that depended on it, and nothing else.** The event that a
  rewind strikes is the newest of that thing's that still stands, and a list of rewinds does just what
  each does in turn (timeline.stet).
- **No event is undone twice** (timeline.stet). Restarting a room brings every event back.
- **Par is the fewest rewinds** that mend the room and lose nothing precious, with or without a
  favorite (solver.stet, dealer.stet and favorite.stet).
- Every rewind is counted, and nobody is charged for one that undid nothing (round.stet).
- Nothing is rewound unless the button is held, and then only the wand's target, by one event at a
  time. A hold's first rewind comes after 520 ms on one thing, and each later one takes 80 ms less,
  down to 240 (round.stet).
- The wizard waits for the first press, and only time brings him nearer. The seconds left are right,
  rounded up. A round ends just when time is up, or when the button is let go with the room mended or
  the teapot unmade, and nothing in it changes after that (round.stet).
- A round earns a star just when no accident is left and the teapot isn't unmade, a second if nothing
  precious is lost too, and a third if it also made par. That holds even if the button is still down
  when the wizard arrives. Making the rewinds in the room's answer earns all three (round.stet and
  verdict.stet).
- Nobody who has undone any step in the making of the knitting or the supper gets more than one star
  (round.stet).
- **Nobody who has undone any step in the making of their favorite gets more than one star**
  (round.stet).
- A favorite gets a heart with its name on the last step in its making, and no other event changes.
  Taking the heart off gives back the room as it was dealt, with its par and answer. After the first
  press, the favorite can't be changed (favorite.stet).
- A thing with a heart or a flaw can't be the favorite. Any other thing in the room can, unless
  there'd then be no way to mend the room and spare every heart (favorite.stet). That the Favorite
  button accepts and refuses by this rule is only tested.
- **Nobody earns a second star without undoing the flaw that must go,** or after undoing one that must
  stay (round.stet and flaws.stet).
- Recording a round never lowers a best score, or changes another evening's. A saved score below 0
  or above 3 counts as none (progress.stet). If the save can't be read at all, every score is lost.
- The evening that's picked for a bare address is the first of the ten with no star, or else Dawn
  (progress.stet).
- A forecast is right about what would be undone, and the report after a rewind about what was: which
  events, how many of them are accidents, and which hearts (forecast.stet).

These are checked whenever a room is made, and the proof says that no room exists without passing
(room.stet and dealer.stet). The dealer throws away a story that fails, and writes another. A room
is checked again when it's given a favorite, whose heart counts like any other.

- **Every room can be mended without touching the events marked as precious.** Each room carries a
  list of rewinds that does so, and that doesn't unmake the teapot, the knitting or the supper.
- Undoing any step in the making of the knitting, the supper or the favorite loses that thing's heart.
- Every room has a smashed teapot and something precious. Its shelves hold each thing that has a
  history, once, and nothing else.
- Each flaw is a step in the making of a thing that has no heart and no other flaw. Either it's
  shared, or it must go and the step just before it is shared.
- As it's dealt, each night has one flaw that must go, and Midnight and Dawn have one that must stay.
  The week has none.

The proofs don't say that the code never hangs or crashes, and they cover the rules but not the page
that uses them. These are only tested:

- That dealing always ends, and that an address opens the room that it always has, apart from its
  wording. The tests have fingerprints of 40 rooms of each evening and night, and open one of each on
  the page. `slow/every_room.sh` compares all 99,990, which takes up to half an hour.
- That Dawn has its lure, that a flaw leads to an accident, and that each night has the right number
  of things. A plain model checks those, par and the flaws by trying every way to play. The tests give
  it 50 rooms of each night, and `slow/every_night.sh` gives it them all. They also find that, on each
  night, the flaw that must go can belong to any of nine things.
- That a favorite never fails a room's checks, is refused for the right reason, raises par by one at
  most, and leaves a night its flaws and Dawn its lure. The same model tries every thing in 108 rooms,
  and `slow/every_favorite.sh` in them all.
- That a story's causes and hearts are the ones that its words tell of. To the proofs, an event
  depends on whatever is listed as its causes, and is precious if it's marked. Each piece of mischief
  is tried as the cause of more mischief, an accident and a lucky keepsake, for every thing, and each
  flaw as the cause of mischief and an accident.
- What there is to make again, and what the wizard says of it.
- That once the knitting, the supper or the favorite has been unmade at all, no forecast or report
  says "losing nothing precious". If no further heart goes, it says "nothing else precious".
- That a thread and its arrowhead touch only the thread's own two beads, and that both of its ends
  show. Where no bow gets round, it breaks off on either side of a bead, or passes behind the
  apprentice. The tests try 20 rooms of each evening, with each favorite and with none, and
  `slow/every_thread.sh` tries them all.
- How the wand swings, and so which thing it points at.
- That a player who's a fifth of a second slow can follow a room's answer before the wizard is home.
  That's tried on eight rooms of each evening, and a single step is tried from all along the swing.
- That the page hands the rules the right presses, time, pace and evening. That covers the keys, mouse
  and touch, the pause for the help or a hidden tab, and saving, from two tabs at once too. If two
  keys or fingers hold the button, the spell lasts until both let go.
- That the page keeps or drops the favorite as rooms begin, has it in the address, and says why one
  is refused.
- What the page shows: the beads, threads, counts and endings, and a forecast's wording.
- All of "What's in sight". Presses, turns and one long forecast are tried on both sides of the sizes
  at which the layout changes. Every bead, line and picture of Sunday 1 and Dawn 1 is tried on three
  phones and a desktop. The touches are Chromium's emulation, with the page not zoomed.
- That Monday's advice wins its rooms, that Tuesday's cuts undo all that came after, and that
  Wednesday's and Thursday's rooms have what their lessons tell of, in 300 rooms of each.
- That a chime that can't sound when it's due is dropped, and that the others do sound. It's proved
  that a note is only played once the speaker has said that it's awake (sound.stet). The tests listen
  to a fake speaker, and none can observe what the browser's own does (speaker.stet).
- That a held Enter doesn't dismiss the verdict. Stet sees to that itself, so there's no code for it.

The drawings and the wording of the stories were checked by eye, and so were the threads' boldness
and the dark edge that shows which red or gold thread passes over which. The tests' browser has no
scroll bars, so it was checked by hand that none comes in to move the beads.

Opening was timed by hand: the night rooms that take the most drafts to deal were drawn within 0.4 s,
in Chromium on a desktop machine. The chimes play without error in a test, but nobody has listened to
them. Timing the wand takes sight, so the game can't be played with a screen reader alone.

## Where things are

All of the code is in site/src.

| Files | What they hold |
|-|-|
| events, timeline, flaws, room, favorite, wand, round, verdict, progress | The rules, with no vars or views |
| undoing, distance | Definitions and lemmas for the proofs, which never run |
| things, lore, mischief, story, evenings, solver, lure, dealer | How rooms are invented |
| choice, condition, forecast, layout, threads, remarks, words | Plain functions that work out what to show |
| game, inspection, sound, speaker | The page's state, and its chimes |
| app, views/, art/ | The views and the drawings |

It uses Stet's look, icons, dialog and tabs, and leaves out these parts that might have fitted:

- **shortcuts** hears a key being pressed, and the one key here has to be held and let go.
- **toasts** and **tooltips** appear in a corner or over the neighboring beads. News belongs on the
  thing that it's about, and a forecast mustn't hide the threads, so it goes in the caption.
  The reason why a thing can't be the favorite goes under its button.
- **floating** puts a box against its anchor, where a forecast would cover the next bead, line or
  picture that a finger wants. So one that's out of sight is pinned to the screen's edge instead.
- **extra/undo** steps through versions of a whole document, and the spell picks out single events.
- **extra/zoomable** would hide part of the wand's swing, which has to stay in view.
