// Explains the lean, with the trainee's own figures.
import ./charts { Charts }
import ./heel { Heel }
import ./sketches { HangingSketch, SloshSketch }
import ./state
import ./words { angle, fixed, in_metres }
import ./working { Working, work_out }

pub view Lessons() {
  live sums = work_out(state.job, state.lift_kg)

  <section class="chapter">
    <hgroup>
      <h2>"Why she leans"</h2>
      <p>"The figures are for your lift, at full reach."</p>
    </hgroup>
    <div class="cards">
      <HangingLesson sums={@sums}/>
      <SloshLesson sums={@sums}/>
      <BudgetLesson sums={@sums}/>
    </div>
    <Charts/>
  </section>
}

view HangingLesson(sums: Working) {
  <article class="hanging">
    <h3>"A hanging load acts from the tip"</h3>
    <HangingSketch/>
    <p>
      "A wire hangs straight down, however the ship leans. So whether the load is just off its stow or just above the boat, she feels it as if it were bolted to the crane's tip."
    </p>
    <dl>
      <Shift label="G rises" sums={sums} distance={sums.up}/>
      <Shift label="G moves to starboard" sums={sums} distance={sums.out}/>
    </dl>
    <p class="hint">"Each is the load × how far it has moved ÷ the total weight."</p>
  </article>
}

view Shift(label: Str, sums: Working, distance: F64) {
  <div>
    <dt>
      {label}
      <small>
        " {sums.kg.with_commas()} × {in_metres(distance)} ÷ {sums.total_kg.with_commas()}"
      </small>
    </dt>
    <dd>{finely(sums.shift(distance))}</dd>
  </div>
}

view SloshLesson(sums: Working) {
  <article class="slosh">
    <h3>"Sloshing liquid costs stability"</h3>
    <SloshSketch/>
    <p>
      "In a partly filled tank, liquid runs to the low side and leans her further, just as if G were higher. The loss goes by the cube of the tank's width, not by how much is in it. A full or empty tank costs nothing. That's the textbook's rule, and once liquid meets its tank's top or floor, she may really lean much less than is shown."
    </p>
    <dl>
      for i, (name, loss) in sums.losses key i {
        <div><dt>{name}</dt><dd>{finely(loss)}</dd></div>
      }
    </dl>
    <p class="hint">{if_frozen(sums)}</p>
  </article>
}

fn if_frozen(sums: Working) -> Text {
  if sums.hydrostatics.slosh == 0.0 { return "No tank is slack, so she loses nothing." }
  match (sums.rest_if_frozen, sums.rest) {
    (:leans(frozen), :leans(real)) =>
      "If it were all frozen, she'd lean {angle(frozen)} instead of {angle(real)}."
    (:leans(_), _) => "If it were all frozen, she'd stay up."
    else => "Even if it were all frozen, she wouldn't stay up."
  }
}

view BudgetLesson(sums: Working) {
  (start, left) = (sums.solid_gm(), sums.hydrostatics.gm())
  hung = start - sums.shift(sums.up)
  span = (min(left, 0.0), max(start, 0.01))

  <article class="budget">
    <h3>"What's left holds her up"</h3>
    <p>
      "As she leans, the sea's push moves out to the low side, on a line through M. While G is below M, that turns her back. The gap is GM, and the smaller it is, the further she leans."
    </p>
    if sums.rest is not :sinks {
      <dl>
        <Bar kind="solid" label="GM, stowed and frozen" from={0.0} to={start} span={span}/>
        <Bar kind="load" label="Load at the tip" from={start} to={hung} span={span}/>
        <Bar kind="liquid" label="Slack tanks" from={hung} to={left} span={span}/>
        <Bar
          kind={if left > 0.0 { "left" } else { "lost" }}
          label="GM that's left"
          from={0.0}
          to={left}
          span={span}
        />
      </dl>
    }
    <p class="hint">{conclusion(sums.rest, sums.hydrostatics.gravity.x, left)}</p>
  </article>
}

// One step of a waterfall chart, whose whole width is `span`.
view Bar(kind: Literal, label: Str, from: F64, to: F64, span: (F64, F64)) {
  percent = 100.0 / (span.1 - span.0)

  <div>
    <dt>{label}</dt>
    <dd>{finely(to - from)}</dd>
    <dd class="bar" aria-hidden="true">
      <span
        class={kind}
        style.margin-left="{((min(from, to) - span.0) * percent).round_to(1)}%"
        style.width="{((to - from).abs() * percent).round_to(1)}%"
      ></span>
    </dd>
  </div>
}

fn conclusion(rest: Heel, off_centre: F64, gm: F64) -> Text {
  match rest {
    :leans(degrees) => {
      rough = angle((off_centre / gm).atan().to_degrees())
      "By hand, tan θ is about G's offset ÷ GM, or {fixed(off_centre.abs(), 3)} ÷ {fixed(gm, 3)}, which gives {rough}. The hull's true shape gives {angle(degrees)}."
    }
    :unstable => "No GM is left, so there's no angle to work out."
    :capsizes => "She has some GM, but G is too far out for her to come to rest."
    :sinks => "She doesn't float, so she has no GM."
  }
}

fn finely(metres: F64) -> Text { "{fixed(metres, 3)} m" }
