// Choosing an evening, and what that evening has in store.
import icons { Icon }

import ../evenings { Evening }
import ../game
import ./stars { Stars }

pub view Week() {
  <nav aria-label="Evenings">
    for evening in Evening.all {
      <button
        class="plain"
        class.night={evening.is_night()}
        id="evening-{evening.name}"
        aria-label="{evening.label}, {game.earned.stars(evening)} of 3 stars"
        aria-current={game.chosen.evening == evening}
        on.click={if game.chosen.evening != evening { game.open_new_room(evening) }}
      >
        if evening.is_night() { {evening.label} } else { {evening.label.first_bytes(3)} }
        <small><Stars count={game.earned.stars(evening)}/></small>
      </button>
    }
  </nav>
}

pub view Briefing() {
  live evening = game.chosen.evening

  <section class="panel briefing">
    <header>
      <p class="room">"{@evening.label}, room {game.chosen.number}"</p>
      <button class="ghost small" on.click={game.start_over()}>
        <Icon name={icons.rotate_ccw}/>"Restart"
      </button>
      <button class="ghost small" on.click={game.open_new_room(@evening)}>
        <Icon name={icons.dices}/>"New room"
      </button>
    </header>
    <h2>{@evening.title}</h2>
    <p>{@evening.lesson}</p>
  </section>
}
