// A ship stability calculator, which shows how far a small freighter leans under her own crane.
import ./editor { Editor }
import ./exercises { Exercise }
import ./planner { Planner }
import ./player { Player }
import ./readout { Figures, Readout }
import ./scene { Scene }
import ./state

view Page() {
  <div class="page">
    <Masthead/>
    <main>
      <section class="stage" aria-label="The ship">
        <div class="window"><Readout/><Scene/></div>
        <Player/>
        <Figures/>
      </section>
      <aside><Planner/><Editor/></aside>
    </main>
  </div>
}

view Masthead() {
  <header class="masthead">
    <hgroup>
      <h1>"Heel Under the Crane"</h1>
      <p>"How far does a small freighter lean when she swings cargo over the side?"</p>
    </hgroup>
    <div class="exercises" role="group" aria-label="Exercises">
      for exercise in Exercise.all {
        <button class="small" on.click={state.start(exercise)}>{exercise.title}</button>
      }
    </div>
  </header>
}
