// The angle, or the warning that takes its place, and the figures that go with it.
import icons { Icon }
import ./state
import ./words { in_metres }

pub view Readout() {
  <div class="readout">
    match state.shown.headline {
      :angle(figure, side) => {
        <p class="angle"><strong>{figure}</strong> <span>" {side}"</span></p>
        <Verdict/>
      }
      :warning(peril) => <div class="peril" role="alert">
        <h2><Icon name={icons.triangle_alert}/>{peril.title}</h2>
        <p>{peril.explanation}</p>
      </div>
    }
  </div>
}

view Verdict() {
  limits = state.situation.limits

  if state.is_awash {
    <p class="verdict bad" role="alert">"Deck edge under water"</p>
  } else if state.shown.breach is some(limit) {
    <p class="verdict poor">
      match limit {
        :heel | :lever => "Past your {limits.heel}° limit"
        :deck_edge => "Freeboard under {limits.freeboard} m"
        :stability => "GM under {limits.gm} m"
        :bilge => "Bilge out of the water"
      }
    </p>
  } else if state.place is :hanging(_) and state.lift_kg > state.job.ship.crane.rating {
    <p class="verdict poor">"Over the crane's rating"</p>
  } else if state.shown.foul is some(clearance) {
    <p class="verdict poor">
      match clearance {
        :sea => "Tip too near the sea"
        :side => "Hook not clear of her side"
      }
    </p>
  } else {
    <p class="verdict good">"Within your limits"</p>
  }
}

pub view Figures() {
  is_afloat = state.rest is not :sinks

  <dl class="figures">
    <Figure label="Total weight" figure={state.shown.total_weight}/>
    <Figure
      label="Draught"
      figure={if is_afloat { in_metres(state.hydrostatics.draught) } else { none }}
    />
    <Figure
      label="Stability, GM"
      figure={if is_afloat { in_metres(state.hydrostatics.gm()) } else { none }}
    />
    <Figure label="Low-side freeboard" figure={state.freeboard.map(in_metres)}/>
  </dl>
}

view Figure(label: Str, figure: Text?) {
  <div><dt>{label}</dt><dd>{figure else "—"}</dd></div>
}
