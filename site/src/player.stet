// The controls that play a lift or step through it, and what's happening at each step.
import icons { Icon }
import ./slider { Slider }
import ./state
import ./timeline { Step, step_at }
import ./words { kilograms }

pub view Player() {
  step = step_at(state.progress)

  <div class="player">
    <Controls step={step}/>
    <div class="story">
      <p>{story(step, state.lift_kg)}</p>
      if step is :landed and state.lift_kg > 0 { <SendAshore/> }
    </div>
  </div>
}

// It's apart from the controls, since it alone here may change the ship.
pub view SendAshore() {
  <button class="small" on.click={state.send_ashore()}>"Send the boat ashore"</button>
}

view Controls(step: Step) {
  <button class="play" on.click={state.play_or_pause()}>
    if state.is_playing {
      <Icon name={icons.pause}/>"Pause"
    } else {
      <Icon name={icons.play}/>"Play the lift"
    }
  </button>
  <div class="track">
    <Slider
      aria-label="Stage of the lift"
      aria-valuetext={step.title}
      min="0"
      max={Step.landed.progress}
      number={state.progress}
      on.slide={state.jump_to(value)}
    />
    <div class="steps">
      for each_step in Step.all {
        <button class="plain" aria-pressed={each_step == step} on.click={state.go_to(each_step)}>
          {each_step.title}
        </button>
      }
    </div>
  </div>
}

fn story(step: Step, kg: Int) -> Text {
  if kg == 0 { return "There's nothing on the hook." }
  match step {
    :stowed => "The cargo is still in its stow, and its weight acts from there."
    :hoisted => "As soon as it's off its stow, the load acts from the crane's tip, so G jumps."
    :swung_out => "G follows the tip across, and B has to move under it to hold her."
    :lowered => "Paying out wire changes nothing, since the load still acts from the tip."
    :landed => "The boat has the load, so only now is the ship {kilograms(kg)} lighter."
  }
}
