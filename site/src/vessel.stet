// The ship's cross-section. It's drawn in metres aboard, with y running up from the keel.
import ./heel { bay_of }
import ./layout { crate_size, stow_of, svg_points }
import ./loading { Job }
import ./section { Point }
import ./ship { Hull, Tank }

// `lifted` is how much of the chosen lot has left its stow, and `tilt` is the angle that the
// liquids make with the deck.
pub view Vessel(job: Job, lifted: Int, tip: Point, tilt: F64) {
  hull = job.ship.hull
  (beam, depth) = (F64(hull.beam), F64(hull.depth))

  <Crane hull={hull} tip={tip}/>
  <rect class="hold" x={-beam / 2.0} width={beam} height={depth}/>
  for i, tank in job.ship.tanks key i { <TankSection tank={tank} tilt={tilt}/> }
  for i, lot in job.ship.lots key i {
    kg = if i == job.chosen { lot.kg - lifted } else { lot.kg }
    <g class="lot" class.chosen={i == job.chosen}><Crate at={stow_of(lot)} kg={kg} hull={hull}/></g>
  }
  <rect class="plating" x={-beam / 2.0} width={beam} height={depth}/>
  for side in [-1, 1] {
    <path class="rail" d="M{F64(side) * beam / 2.0} {depth}v{0.07 * beam}"/>
  }
}

view TankSection(tank: Tank, tilt: F64) {
  (width, height) = (F64(tank.width), F64(tank.height))
  bay = bay_of(tank)

  for i in 0..tank.bays {
    middle = F64(tank.offset) - width / 2.0 + (F64(i) + 0.5) * bay.width
    <g transform="translate({middle} {tank.floor})">
      <rect class="tank" x={-bay.width / 2.0} width={bay.width} height={height}/>
      if tank.percent() > 0 {
        <polygon
          class="liquid"
          data-liquid={tank.liquid.name}
          points={svg_points(bay.outline(tilt))}
        />
      }
      <rect class="walls" x={-bay.width / 2.0} width={bay.width} height={height}/>
    </g>
  }
}

pub view Crate(at: Point, kg: Int, hull: Hull) {
  size = crate_size(kg, hull)

  if kg > 0 {
    <g transform="translate({at.x.to_fixed(3)} {at.y.to_fixed(3)}) scale({size.width} {size.height})">
      <rect class="crate" x="-.5" y="-.5" width="1" height="1"/>
      <path class="slats" d="M-.5-.17h1M-.5.17h1M-.36-.5v1M.36-.5v1"/>
    </g>
  }
}

// The jib slews about a post on the centreline. From astern, it stands upright when it points
// forward, and leans out as it comes round.
view Crane(hull: Hull, tip: Point) {
  depth = F64(hull.depth)
  unit = min(0.05 * F64(hull.beam), 0.12 * (tip.y - depth))
  pivot = Point { x: 0.0, y: depth + 0.2 * (tip.y - depth) }
  masthead = Point { x: 0.0, y: depth + 0.62 * (tip.y - depth) }

  <polyline class="stay" points={svg_points([masthead, tip])}/>
  <path class="post" d="M{-unit} {depth}L{-0.3 * unit} {masthead.y}h{0.6 * unit}L{unit} {depth}z"/>
  <Jib from={pivot} to={tip} thickness={unit}/>
  <rect
    class="cab"
    x={-1.7 * unit}
    y={pivot.y - unit}
    width={3.0 * unit}
    height={2.4 * unit}
    rx={0.3 * unit}
  />
  <rect class="glass" x={-0.3 * unit} y={pivot.y + 0.1 * unit} width={1.3 * unit} height={unit}/>
}

// A lattice that narrows toward its tip.
view Jib(from: Point, to: Point, thickness: F64) {
  length = (to.x - from.x).hypot(to.y - from.y)
  (across_x, across_y) = ((from.y - to.y) / length, (to.x - from.x) / length)
  braces = List.filled_by(16, i => {
    share = F64(i) / 15.0
    out = thickness * (0.7 - 0.5 * share) * (if i % 2 == 0 { 1.0 } else { -1.0 })
    from.toward(to, share).plus(across_x * out, across_y * out)
  })

  <g class="jib">
    <polyline points={svg_points(braces)}/>
    <polyline
      class="chord"
      points={svg_points([braces[0], braces[14], to, braces[15], braces[1], from])}
    />
  </g>
}
