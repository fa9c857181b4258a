// The Overeager Undo Spell: mend the teapot before the wizard gets home.
import icons { Icon }

import ./dealer
import ./favorite
import ./game
import ./page_height
import ./room { Room }
import ./sound
import ./speaker { Speaker, WebAudio }
import ./views/caption { Caption }
import ./views/controls { HoldButton }
import ./views/ending
import ./views/help { Help }
import ./views/histories { Histories }
import ./views/ledger { Figures, Ledger }
import ./views/stage { Stage }
import ./views/week { Briefing, Week }

with Speaker = WebAudio {}

// Every room that's played comes from one of these, whose par is proved to be the least.
claim never uses Room.of except [dealer.deal, favorite.favor]

// Every note goes through the one function that's proved not to leave it waiting.
claim never uses Speaker.ring except [sound.chime]

view Page() {
  <div
    class="page dark"
    style.min-height="{page_height.least}px"
    on.keydown={controls.key_down(event)}
    on.keyup={controls.key_up(event)}
  >
    <header>
      <h1>"The Overeager Undo Spell"</h1>
      <button class="ghost" aria-label="How to play" on.click={game.open_help()}>
        <Icon name={icons.book_open}/>
        <span class="wide-only">"How to play"</span>
      </button>
      <button
        class="ghost icon"
        aria-label={if sound.is_muted { "Unmute" } else { "Mute" }}
        on.click={sound.toggle()}
      >
        <Icon name={if sound.is_muted { icons.volume_x } else { icons.volume_2 }}/>
      </button>
      <Week/>
    </header>
    <main>
      <section class="play">
        <div class="scene">
          <Stage key={game.chosen}/>
          if game.phase == :over { <ending.Homecoming/> }
        </div>
        <div class="console">
          if game.phase == :over {
            <ending.Result/>
          } else {
            <div id="controls">
              <div class="clock"><Figures/></div>
              <HoldButton/>
            </div>
            <Caption/>
          }
        </div>
      </section>
      <aside><Briefing/><Ledger/><Histories key={game.chosen}/></aside>
    </main>
    if game.is_reading_help { <Help/> }
  </div>
}
