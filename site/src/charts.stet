// Two charts of the lift at full reach: how the lean grows, and how much she has in reserve.
import ./chart { Before, Beyond, Chart, Dot, Frame, Level }
import ./curves { Loads, axis_over, lean_curve, lever_curve, tonnes }
import ./heel { steepest }
import ./section { Point }
import ./state
import ./words { angle }
import ./working { work_out }

pub view Charts() {
  <div class="cards">
    <article class="lean-chart">
      <h3>"How the lean grows with the load"</h3>
      <LeanChart/>
    </article>
    <article class="lever-chart">
      <h3>"What she has in reserve"</h3>
      <LeverChart/>
    </article>
  </div>
}

view LeanChart() {
  live most_kg = min(state.job.lot().kg, max(state.job.ship.crane.rating, state.lift_kg))
  live curve = lean_curve(state.job, @most_kg)

  if not state.job.can_reach() or @most_kg == 0 or @curve.leans.size < 2 {
    <p class="no-chart">"There's no lift to chart."</p>
    return
  }

  limit = F64(state.situation.limits.heel)
  points = @curve.leans.map(lean => Point { x: tonnes(lean.kg), y: lean.degrees })
  frame = Frame {
    across: axis_over([tonnes(@most_kg)]),
    up: axis_over(points.map(point => point.y) + [limit]),
  }

  <Chart frame={frame} curve={points} across="Tonnes on the hook" up="Degrees to starboard">
    <WetLoads frame={frame} dry={@curve.dry} most_kg={@most_kg}/>
    <Level
      frame={frame}
      at={limit}
      label="Your limit"
      is_label_left={frame.across.share(tonnes(state.suggestion.kg)) > 0.5}
    />
    if state.suggestion.kg > 0 and point_for(state.suggestion.kg) is some(point) {
      <Dot frame={frame} at={point} label="Heaviest" kind="heaviest" is_label_above={true}/>
    }
    if point_for(state.lift_kg) is some(point) {
      <Dot frame={frame} at={point} label="Your lift" kind="yours"/>
    }
  </Chart>
  <p class="hint">
    "A heavier load pulls her over harder, and also takes away more of the GM that resists it."
  </p>
}

// Shades every load but those that leave her deck edge `dry`.
view WetLoads(frame: Frame, dry: Loads?, most_kg: Int) {
  if dry is some(loads) and loads.least > 0 {
    <Before frame={frame} to={tonnes(loads.least)} label="Deck edge under"/>
  }

  last_dry = dry?.most else 0

  if last_dry < most_kg {
    <Beyond frame={frame} from={tonnes(last_dry)} label="Deck edge under, or worse"/>
  }
}

fn point_for(kg: Int) -> Point? {
  Point { x: tonnes(kg), y: try work_out(state.job, kg).rest.degrees() }
}

view LeverChart() {
  live sums = work_out(state.job, state.lift_kg)

  if @sums.rest is :sinks | :unstable {
    <p class="no-chart">
      "She has no stability with this lift, and so nothing in reserve. Try lifting less, stowing cargo lower or filling a slack tank."
    </p>
    return
  }

  curve = lever_curve(@sums.hydrostatics)
  frame = Frame { across: axis_over([steepest]), up: axis_over(curve.map(point => point.y)) }
  deck_edge = @sums.hydrostatics.deck_edge_angle()

  <Chart
    frame={frame}
    curve={curve}
    across="Degrees toward her low side"
    up="Righting lever GZ, in metres"
  >
    if deck_edge < steepest {
      <Beyond frame={frame} from={deck_edge} label="Deck edge under from {angle(deck_edge)}"/>
    }
    if @sums.rest is :leans(degrees) {
      <Dot
        frame={frame}
        at={Point { x: degrees.abs(), y: 0.0 }}
        label="Rests at {angle(degrees)}"
        kind="yours"
      />
    }
  </Chart>
  <p class="hint">
    "Above zero, she's pushed back toward upright. The hump is her margin against a swell or a gust."
  </p>
}
