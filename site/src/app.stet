// A ship stability calculator, which shows how far a small freighter leans under her own crane.
import icons { Icon }
import widgets/toasts
import ./editor { Editor }
import ./exercises { Exercise }
import ./ledger { Ledger }
import ./lessons { Lessons }
import ./lift_panel { LiftPanel }
import ./plan_panel { PlanPanel }
import ./player { Player }
import ./readout { Figures, Readout }
import ./saved
import ./scene { Scene }
import ./state

// Only the trainee's entries, the exercises, Undo, Start over, setting up a lift and the boat's
// leaving change the saved ship. So nothing that plays a lift, steps through it or draws it can.
claim never uses Storage.set except [
  LiftPanel,
  Editor,
  Masthead,
  player.SendAshore,
  plan_panel.PlanControls,
]

view Page() {
  <div class="page">
    <Masthead/>
    <main>
      <Bridge/>
      <Lessons/>
      <Ledger/>
    </main>
    <footer class="hint small-print">
      "This is a teaching model of a box in still water, with no wind, swell or snatch on the wire. Plan a real lift from the ship's own stability book."
    </footer>
    <toasts.ToastList/>
  </div>
}

// The ship, with the controls beside her.
view Bridge() {
  <div class="bridge">
    <section class="panel stage" aria-label="The ship">
      <p class="task"><b>"{saved.exercise.title}. "</b>{saved.exercise.task}</p>
      <div class="window"><Readout/><Scene/></div>
      <Player/>
      <Figures/>
    </section>
    <aside><LiftPanel/><Editor/><PlanPanel/></aside>
  </div>
}

view Masthead() {
  <header class="masthead">
    <hgroup>
      <h1>"Heel Under the Crane"</h1>
      <p>"How far does a small freighter lean when she swings cargo over the side?"</p>
    </hgroup>
    <div class="exercises" role="group" aria-label="Exercises">
      for exercise in Exercise.all {
        <button
          class="small"
          aria-pressed={exercise == saved.exercise}
          on.click={state.turn_to(exercise)}
        >
          {exercise.title}
        </button>
      }
    </div>
    <div class="retreats">
      <button class="small ghost" disabled={not saved.can_undo} on.click={saved.take_back()}>
        <Icon name={icons.undo_2}/>"Undo"
      </button>
      <button
        class="small ghost"
        disabled={saved.situation == saved.exercise.situation()}
        on.click={state.start_over()}
      >
        <Icon name={icons.rotate_ccw}/>"Start over"
      </button>
    </div>
  </header>
}
