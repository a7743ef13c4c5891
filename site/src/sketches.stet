// Two diagrams of the ideas, which don't depend on the trainee's ship.

pub view HangingSketch() {
  <svg
    viewBox="0 0 320 130"
    role="img"
    aria-label="A load at three heights, all on one line below the crane's tip"
  >
    <path class="sea" d="M0 112h320v18H0z"/>
    <g transform="rotate(8 80 112)">
      <path class="jib" d="M80 92V74L176 2"/>
      <rect class="hull" x="34" y="92" width="92" height="28"/>
    </g>
    <path class="plumb-line" d="M190.4 16v80"/>
    <rect class="ghost" x="180.4" y="36" width="20" height="13"/>
    <rect class="ghost" x="180.4" y="63" width="20" height="13"/>
    <rect class="load" x="180.4" y="90" width="20" height="13"/>
    <circle class="load" cx="190.4" cy="16" r="5"/>
    <text class="load" x="203" y="20">"It acts here,"</text>
    <text x="210" y="47">"whether it's here,"</text>
    <text x="210" y="74">"here"</text>
    <text x="210" y="101">"or here."</text>
  </svg>
}

pub view SloshSketch() {
  <svg
    viewBox="0 0 320 130"
    role="img"
    aria-label="In a tilted tank, a wedge of liquid moves from the high side to the low"
  >
    <g transform="rotate(9 160 66)">
      <path class="liquid" d="M50 87.4L270 52.6V104H50z"/>
      <path class="moved" d="M160 70L270 52.6V70z"/>
      <path class="gap" d="M160 70H50v17.4z"/>
      <rect class="walls" x="50" y="26" width="220" height="78"/>
    </g>
    <path class="arrow" d="M88 56Q160 26 236 63m-4-9l4 9l-10 1"/>
    <text x="196" y="14">"This wedge crosses"</text>
    <text x="226" y="29">"the ship."</text>
  </svg>
}
