// What a naval architect would draw over the picture: G, B and M, and where the load acts.
import ./heel { Hydrostatics }
import ./layout { Camera, Pose }
import ./section { Point }
import ./words { kilograms }

pub view Centres(hydrostatics: Hydrostatics, pose: Pose, camera: Camera) {
  gravity = camera.pixel(pose.world(hydrostatics.gravity_at(pose.degrees)))
  buoyancy = camera.pixel(pose.world(hydrostatics.displaced(pose.degrees).centre))
  metacentre = camera.pixel(pose.world(Point { x: 0.0, y: hydrostatics.km() }))

  <path class="plumb" d="M{buoyancy.x} {buoyancy.y}V{min(metacentre.y, gravity.y)}"/>
  <g class="buoyancy">
    <Arrow from={buoyancy.plus(0.0, 46.0)} length={-35.0}/>
    <Centre at={buoyancy} letter="B" side={-hydrostatics.side()}/>
  </g>
  <g class="metacentre"><Centre at={metacentre} letter="M" side={-hydrostatics.side()}/></g>
  <g class="gravity">
    <Arrow from={gravity} length={38.0}/>
    <Centre at={gravity} letter="G" side={hydrostatics.side()}/>
  </g>
}

view Centre(at: Point, letter: Str, side: F64) {
  <g class="centre" transform="translate({at.x.to_fixed(1)} {at.y.to_fixed(1)})">
    <circle r="6.5"/>
    <text x={20.0 * side} y="0">{letter}</text>
  </g>
}

// A force, which points down if its length is positive.
view Arrow(from: Point, length: F64) {
  barb = -8.0 * length.sign()

  <path class="arrow" d="M{from.x} {from.y}v{length}m-6 {barb}l6 {-barb}l6 {barb}"/>
}

pub view LoadPoint(tip: Point, kg: Int) {
  <g class="load-point">
    <Arrow from={tip} length={36.0}/>
    <circle cx={tip.x} cy={tip.y} r="7"/>
    <text class="note" x={tip.x + 10.0} y={max(tip.y - 21.0, 14.0)}>
      "{kilograms(kg)} acts here"
    </text>
  </g>
}

// A ring round the low deck edge, for when it's nearer the sea than it should be.
pub view DeckEdge(hydrostatics: Hydrostatics, pose: Pose, camera: Camera) {
  edge = camera.pixel(pose.world(Point {
    x: hydrostatics.side() * hydrostatics.beam / 2.0,
    y: hydrostatics.depth,
  }))

  <circle class="deck-edge" cx={edge.x} cy={edge.y} r="17"/>
}

pub view Legend() {
  <ul class="legend">
    <li class="gravity"><b>"G"</b>" centre of gravity"</li>
    <li class="buoyancy"><b>"B"</b>" centre of buoyancy"</li>
    <li class="metacentre"><b>"M"</b>" metacentre"</li>
  </ul>
}
