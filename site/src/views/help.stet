// The rules, and a way through the room for anyone who's stuck.
import widgets/dialog

import ../game
import ./beads { Symbol }

pub view Help() {
  <dialog.Dialog class="help" aria-label="How to play" on.close={game.close_help()}>
    <h2 tabindex="-1" autofocus>"How to play"</h2>
    <p>
      "Hold the button, or Space, as the wand passes a thing. Its history is undone one bead at a "
      "time, starting nearest the wand. The longer you hold, the faster they go."
    </p>
    <ul>
      <li><Symbol sort={:accident}/>"An accident. Undo them all, and then let go."</li>
      <li><Symbol sort={:precious}/>"Something precious. Spare it."</li>
      <li>
        <Symbol sort={:mischief}/>"Mischief, which led to accidents, and now and then to some good."
      </li>
      <li>
        <Symbol sort={:making}/>"A step in a thing's making. The rest of its history depends on it."
      </li>
      <li>
        <Symbol sort={:flaw}/>
        "A flaw: a step that went wrong, and led to accidents. It's no accident itself, so it may stay."
      </li>
    </ul>
    <p>
      "Arrows lead from an event to what depended on it, which comes undone too. Point at a bead, "
      "or tap it, to see how far that would spread."
    </p>
    <p>
      "You get a star for mending the room before the wizard is home, a second for sparing all "
      "that's precious, and a third for making par, the fewest rewinds that can do it."
    </p>
    <p>
      "The knitting and the supper are always precious. You may unmake any other thing that has no "
      "heart, and spotting that shortcut is part of the puzzle."
    </p>
    <p>
      "Before your first press, the button beside a thing's history makes it your favorite. That "
      "gives it a heart to spare, which can raise par."
    </p>
    <details>
      <summary>"Stuck? Peek at the answer"</summary>
      <p id="answer">
        "From the start, rewind once on each of these in turn: {game.room.plan.map(thing => thing.name).join(", ")}."
      </p>
    </details>
    <button class="primary" on.click={game.close_help()}>"Back to the room"</button>
  </dialog.Dialog>
}
