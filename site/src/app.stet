// The Overeager Undo Spell: mend the teapot before the wizard gets home.
import ./views/controls { HoldButton }
import ./views/stage { Stage }

view Page() {
  <div class="page dark" on.keydown={controls.key_down(event)} on.keyup={controls.key_up(event)}>
    <header><h1>"The Overeager Undo Spell"</h1></header>
    <main>
      <section class="play">
        <Stage/>
        <div class="console"><HoldButton/></div>
      </section>
    </main>
  </div>
}
