// The angle, or the warning that takes its place, and the figures that go with it.
import icons { Icon }
import ./state
import ./words { angle, direction, in_metres, kilograms }

pub view Readout() {
  <div class="readout">
    match state.rest {
      :leans(degrees) => {
        <p class="angle"><strong>{angle(degrees)}</strong> <span>" {direction(degrees)}"</span></p>
        <Verdict/>
      }
      :unstable => <Warning title="Unstable">
        "G is at or above M, so nothing holds her upright. She'll flop to one side, and may capsize."
      </Warning>
      :capsizes => <Warning title="She capsizes">
        "Her weight is further out than her buoyancy can reach, so she has no angle of rest."
      </Warning>
      :sinks => <Warning title="She sinks">"She weighs more than her hull can displace."</Warning>
    }
  </div>
}

view Warning(title: Str, children: view()) {
  <div class="peril" role="alert">
    <h2><Icon name={icons.triangle_alert}/>{title}</h2>
    <p>children()</p>
  </div>
}

view Verdict() {
  limits = state.plan.limits

  if state.is_awash {
    <p class="verdict bad" role="alert">"Deck edge under water"</p>
  } else if state.breach is some(limit) {
    <p class="verdict poor">
      match limit {
        :heel => "Past your {limits.heel}° limit"
        :deck_edge => "Freeboard under {limits.freeboard} m"
        :stability => "GM under {limits.gm} m"
        :bilge => "Bilge out of the water"
      }
    </p>
  } else if state.place is :hanging(_) and state.lift_kg > state.job.ship.crane.rating {
    <p class="verdict poor">"Over the crane's rating"</p>
  } else {
    <p class="verdict good">"Within your limits"</p>
  }
}

pub view Figures() {
  is_afloat = state.rest is not :sinks

  <dl class="figures">
    <Figure label="Total weight" figure={kilograms(state.loading.kg)}/>
    <Figure label="Draught" figure={if is_afloat { in_metres(state.trim.draught) } else { none }}/>
    <Figure
      label="Stability, GM"
      figure={if is_afloat { in_metres(state.trim.gm()) } else { none }}
    />
    <Figure label="Low-side freeboard" figure={state.freeboard.map(in_metres)}/>
  </dl>
}

view Figure(label: Str, figure: Text?) {
  <div><dt>{label}</dt><dd>{figure else "—"}</dd></div>
}
