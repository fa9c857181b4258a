// The wizard's homecoming. It leaves the room in sight, since that's what there is to admire.
import ../art/wizard { Wizard }
import ../game
import ../remarks
import ./stars { Stars }

pub view Homecoming() {
  <div class="homecoming">
    <p class="speech">{remarks.wizards_greeting(game.current)}</p>
    <svg viewBox="-55 -240 145 245" role="img" aria-label="The wizard">
      <Wizard is_cross={game.current.verdict().stars == 0}/>
    </svg>
  </div>
}

pub view Result() {
  live given = game.current.verdict()
  live is_won = @given.stars > 0
  live next = game.chosen.evening.next()

  <div class="result">
    <span class="score"><Stars count={@given.stars}/></span>
    <div class="words" role="alert">
      <h2>{remarks.headline(@given)}</h2>
      <p class="explanation">{remarks.explanation(game.current)}</p>
      if remarks.to_make_again(game.current) is some(sentence) { <p id="unmade">{sentence}</p> }
    </div>
    <div class="row">
      <button class.primary={not @is_won} autofocus={not @is_won} on.click={game.start_over()}>
        "Try again"
      </button>
      if @is_won {
        <button class="primary" autofocus on.click={game.open_new_room(@next)}>
          if @next == game.chosen.evening { "Another {@next.label}" } else { "On to {@next.label}" }
        </button>
      }
    </div>
  </div>
}
