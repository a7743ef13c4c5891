// The sky, the island, the sea and the boat. None of it comes into the calculation.
import ./layout { picture_height, picture_width }
import ./section { Point }

// A short window makes the picture wider for its height, so the backdrop starts well to its left.
const left = -picture_width

// `horizon` is the sea's level in the picture.
pub view Backdrop(horizon: F64) {
  ripples = "q15-3 30 0t30 0".repeat(31)

  <defs>
    <linearGradient id="sky" x2="0" y2="1">
      <stop class="zenith" offset="0"/>
      <stop class="haze" offset="1"/>
    </linearGradient>
    <linearGradient id="sea" x2="0" y2="1">
      <stop class="shallows" offset="0"/>
      <stop class="depths" offset="1"/>
    </linearGradient>
  </defs>
  <rect x={left} width={picture_width - left} height={horizon + 1.0} fill="url(#sky)"/>
  <path
    class="cloud"
    d="M270 120h128a15 15 0 0 0-24-17a27 27 0 0 0-50-9a19 19 0 0 0-31 11a15 15 0 0 0-23 15z"
  />
  <path
    class="cloud"
    d="M470 48h96a12 12 0 0 0-19-13a20 20 0 0 0-38-6a15 15 0 0 0-22 8a12 12 0 0 0-17 11z"
  />
  <g transform="translate(0 {horizon})">
    <circle class="sun" cx="128" cy="-112" r="30"/>
    <path
      class="far-land"
      d="M-330 0q90-14 150-52q30-18 60-10q60 14 120-16q30-12 52-52q12-16 26-2q34 62 92 88q60 28 130 44z"
    />
    <path class="far-land" d="M780 0q50-10 74-34q20-14 46-12V0z"/>
    <path class="land" d="M-170 0q90-13 170-44q46-16 88 6q40 22 96 30V0z"/>
    <path class="beach" d="M-220 0q90-1 220-7q130-8 226 7z"/>
    <path class="hut" d="M96-8v-11h18v11z"/>
    <path class="thatch" d="M91-18l14-11l14 11z"/>
    <Palm x={140.0} scale={1.0}/>
    <Palm x={164.0} scale={0.75}/>
  </g>
  <rect
    x={left}
    y={horizon}
    width={picture_width - left}
    height={picture_height - horizon}
    fill="url(#sea)"
  />
  <path class="ripples" d="M{left} {horizon}{ripples}"/>
}

view Palm(x: F64, scale: F64) {
  <g class="palm" transform="translate({x} -5) scale({scale})">
    <path d="M0 0q-1-22 7-42m0 0q-12-8-21 3m21-3q-6-13-17-10m17 10q4-13 16-11m-16 11q14-5 20 7m-20-7q-10 2-12 13"/>
  </g>
}

// It's drawn in the world, at a width of 1 that's then scaled.
pub view Boat(at: Point, width: F64) {
  <g class="boat" transform="translate({at.x} {at.y}) scale({width})">
    <path class="crew" d="M.29.1l.01.2q.045.04.09 0l.01-.2z"/>
    <circle class="face" cx=".345" cy=".365" r=".04"/>
    <path class="hat" d="M.27.38h.15l-.075.055z"/>
    <path class="planks" d="M-.5.17Q-.44-.12 0-.14Q.44-.12.5.17z"/>
    <path class="wetted" d="M-.432 0Q-.31-.127 0-.14Q.31-.127.432 0z"/>
    <path class="gunwale" d="M-.51.14h1.02v.04h-1.02z"/>
  </g>
}
