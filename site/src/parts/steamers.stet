// The opening picture: every chopstick goes for the top basket, and a golden dumpling waits below.

pub view Steamers() {
  <svg viewBox="0 0 420 270" aria-hidden="true">
    <ellipse class="shadow" cx="210" cy="256" rx="150" ry="12"/>
    <Basket y={204}/>
    <rect class="gap" x="92" y="172" width="236" height="36" rx="6"/>
    <g class="golden" transform="translate(282 187) scale(0.72)">
      <Dumpling mouth="M -5 13 q 5 -5 10 0"/>
    </g>
    <path class="gleam" d="M 340 170 l 14 -8 M 344 184 h 18 M 342 197 l 14 6"/>
    <rect class="rim" x="82" y="203" width="256" height="11" rx="5"/>
    <g transform="rotate(-8 86 204)">
      <Basket y={156}/>
      <g class="plain-dough" transform="translate(218 86) scale(1.15)">
        <Dumpling mouth="M -6 9 q 6 8 12 0"/>
      </g>
      <Basket y={109}/>
    </g>
    <path class="steam" d="M 176 24 q -8 -7 0 -13 t 0 -10 M 226 18 q -8 -5 0 -9 t 0 -8"/>
    <path class="chopsticks" d="M 20 18 L 142 62 M 14 34 L 140 72 M 78 3 L 158 44 M 98 3 L 166 38"/>
    <path class="chopsticks" d="M 392 10 L 258 52 M 398 28 L 260 62"/>
  </svg>
}

view Basket(y: Int) {
  <g transform="translate(86 {y})">
    <rect class="side" width="248" height="46" rx="6"/>
    <path class="weave" d="M 4 20 H 244 M 4 28 H 244 M 58 14 v 20 M 66 14 v 20 M 74 14 v 20"/>
    <rect class="rim" x="-4" y="-1" width="256" height="11" rx="5"/>
    <rect class="rim" x="-4" y="37" width="256" height="11" rx="5"/>
  </g>
}

view Dumpling(mouth: Str) {
  <path class="dough" d="M -46 12 C -44 -12 -24 -28 0 -28 S 44 -12 46 12 C 40 30 -40 30 -46 12 Z"/>
  <path
    class="pleats"
    d="M -28 -19 q 6 3 7 10 M -14 -26 q 4 4 4 11 M 0 -28 v 11 M 14 -26 q -4 4 -4 11 M 28 -19 q -6 3 -7 10"
  />
  <path class="face" d="M -13 2 v 2 M 13 2 v 2 {mouth}"/>
}
