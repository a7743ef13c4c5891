// The picture of the ship leaning, with her load and the boat.
import ./layout { camera_for, picture_height, picture_width, readout_width, svg_points }
import ./markers { Centres, DeckEdge, Legend, LoadPoint }
import ./motion
import ./scenery { Backdrop, Boat }
import ./section { Point }
import ./state
import ./vessel { Crate, Vessel }

pub view Scene() {
  live camera = camera_for(state.job)
  live boat = layout.boat_at(state.job, state.lift_kg)
  live pose = layout.pose_of(state.hydrostatics, motion.roll)
  live tip = layout.tip_at(state.job, state.progress)
  live load = layout.load_at(state.job, state.lift_kg, state.progress, @pose, @boat)
  live lifted = if state.place is :stowed { 0 } else { state.lift_kg }

  // The ship's part of the picture is never cut. Any width to spare shows more of the shore.
  <svg
    class="scene"
    viewBox="{readout_width} 0 {picture_width - readout_width} {picture_height}"
    preserveAspectRatio="xMaxYMid meet"
    role="img"
    aria-label="The ship's cross-section, seen from astern"
  >
    <Backdrop horizon={@camera.origin.y}/>
    <g
      class.faded={state.rest is not :leans(_)}
      transform="translate({@camera.origin.x} {@camera.origin.y}) scale({@camera.scale} {-@camera.scale})"
    >
      <g
        class="ship"
        transform="rotate({(0.0 - @pose.degrees).to_fixed(2)}) translate(0 {(-@pose.level).to_fixed(3)})"
      >
        <Vessel job={state.job} lifted={@lifted} tip={@tip} tilt={motion.tilt}/>
      </g>
      <path class="waterline" d="M{-state.hydrostatics.beam / 2.0} 0h{state.hydrostatics.beam}"/>
      <Tackle tip={@pose.world(@tip)} load={@load}/>
      <g class="load"><Crate at={@load} kg={@lifted} hull={state.hull}/></g>
      <Boat at={@boat} width={layout.boat_width(state.job)}/>
    </g>
    if state.rest is not :sinks {
      <Centres hydrostatics={state.hydrostatics} pose={@pose} camera={@camera}/>
    }
    if state.freeboard is some(metres) and metres < F64(state.situation.limits.freeboard) {
      <DeckEdge hydrostatics={state.hydrostatics} pose={@pose} camera={@camera}/>
    }
    if state.place is :hanging(_) and @lifted > 0 {
      <LoadPoint tip={@camera.pixel(@pose.world(@tip))} kg={@lifted}/>
    }
  </svg>
  <Legend/>
}

// The wire and the hook, with slings while they bear the load.
view Tackle(tip: Point, load: Point) {
  is_bearing = state.place is :hanging(_)
  size = layout.crate_size(
    if state.place is :stowed { state.job.lot().kg } else { state.lift_kg },
    state.hull,
  )
  top = load.plus(0.0, size.height / 2.0)
  on_load = if state.job.can_reach() { top.toward(tip, 0.12) } else { tip }
  hook = if is_bearing { on_load } else { Point { x: tip.x, y: on_load.y } }

  <polyline class="wire" points={svg_points([tip, hook])}/>
  if is_bearing and state.lift_kg > 0 {
    <polyline
      class="sling"
      points={svg_points([
        top.plus(-0.36 * size.width, 0.0),
        hook,
        top.plus(0.36 * size.width, 0.0),
      ])}
    />
  }
  <circle class="hook" cx={hook.x} cy={hook.y} r={0.013 * F64(state.hull.beam)}/>
}
