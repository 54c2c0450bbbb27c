// The drawings of everything that's in play. Each stands on its own origin.
import rules/lawn { Piece }

pub view Figure(piece: Piece) {
  match piece {
    :couple => <Couple/>
    :band => <Band/>
    :cake => <Cake/>
  }
}

// These all fit under a basket at height 1, and keep to the side that it's leaving.
pub view Ducking(piece: Piece) {
  <g class="ducking">
    match piece {
      :couple => <DuckingCouple/>
      :band => <DuckingBand/>
      :cake => <UnstackedCake/>
    }
  </g>
}

pub view Balloon() {
  <Envelope/>
  <path class="fine" d="M-19 -24 L-13 -64 M19 -24 L13 -64"/>
  <Basket/>
}

view Envelope() {
  <path
    class="red solid"
    d="M-13 -64 C-24 -82 -50 -92 -50 -120 C-49 -170 49 -171 50 -120 C50 -92 24 -82 13 -64 Z"
  />
  <path class="white solid fine" d="M-8 -64 C-18 -88 -52 -140 0 -158 C52 -140 18 -88 8 -64 Z"/>
  <path class="red solid fine" d="M-3 -64 C-6 -90 -22 -136 0 -158 C22 -136 6 -90 3 -64 Z"/>
  <path class="red fine" d="M-55 -112 C-60 -150 -30 -166 -8 -164"/>
}

view Basket() {
  <path class="blue" stroke-width="4" d="M4 -28 H-6 q-10 -8 -16 -3 t-13 -4"/>
  <circle class="blank fine" cy="-37" r="7.5"/>
  <path class="orange solid fine" d="M-8 -37 C-10 -49 8 -49 8 -41 L-3 -40 Z"/>
  <path d="M3 -36 h0.1"/>
  <path class="yellow shaded" d="M-22 -25 L22 -24 L18 -1 L-18 -1 Z"/>
  <path class="yellow fine" d="M-20 -17 h40 M-19 -9 h38 M-10 -24 l1 22 M0 -24 v22 M10 -24 l-1 22"/>
}

pub view Marquee() {
  <path class="blue shaded" d="M-43 -88 L-44 0 H-30 Q-6 -30 0 -80 Q6 -30 30 0 H44 L43 -88"/>
  <path class="shaded" d="M-48 -90 Q-14 -108 0 -146 Q14 -108 48 -90"/>
  <path
    class="blue solid fine"
    d="M-29 -90 Q-8 -112 0 -146 L-10 -90 Z M29 -90 Q8 -112 0 -146 L10 -90 Z"
  />
  <path class="shaded" d="M-48 -90 q9 18 19 0 q9 18 19 0 q10 18 20 0 q9 18 19 0 q9 18 19 0 Z"/>
  <path class="blue fine" d="M-30 -76 q0 30 -8 62 M30 -76 q0 30 8 62"/>
  <circle class="yellow solid" cy="-148" r="2.5"/>
}

view Couple() {
  <Bride transform="translate(-17 0)"/>
  <Groom transform="translate(19 0)"/>
  <path class="red solid fine" d="M1 -56 c-12 -8 -4 -14 0 -8 c4 -6 12 0 0 8"/>
}

pub view Bride(...g) {
  <g ...>
    <path class="shaded fine" d="M-2 -68 Q-18 -64 -26 -30 Q-12 -36 -7 -58"/>
    <path class="solid" d="M-5 -49 H5 L4 -36 Q16 -22 18 -2 Q0 2 -22 -2 Q-16 -22 -4 -36 Z"/>
    <Head y={-59}/>
    <path class="orange" d="M-8 -57 Q-8 -70 6 -65"/>
    <path d="M5 -47 L18 -35"/>
    <path class="pink" stroke-width="6" d="M-10 -36 h0.1 M-15 -39 h0.1 M-9 -42 h0.1"/>
  </g>
}

pub view Groom(...g) {
  <g ...>
    <path class="blue shaded" d="M-7 -47 H7 L10 -18 L0 -25 L-8 -20 Z"/>
    <path class="blue" d="M-4 -22 V-1 h-5 M4 -22 V-1 h5 M-7 -45 L-17 -35 M7 -45 q10 8 4 16"/>
    <Head y={-56}/>
    <path class="blue solid" d="M-10 -63 H10 H6 V-73 H-6 V-63"/>
    <path class="red fine" d="M-4 -46 l8 4 v-4 l-8 4 Z"/>
  </g>
}

view Band() {
  <Musician transform="translate(-32 0)"/>
  <Musician transform="translate(29 0)"/>
  <Tuba transform="translate(-19 -30)"/>
  <Drum transform="translate(21 -24)"/>
  <path class="fine" d="M35 -44 l8 -4 l3 -14"/>
}

pub view Musician(...g) {
  <g ...>
    <path class="lilac shaded" d="M-7 -47 H7 L8 -22 H-8 Z"/>
    <path class="lilac" d="M-4 -22 V-1 h-5 M4 -22 V-1 h5"/>
    <Head y={-56}/>
    <path class="lilac solid" d="M-7 -63 L-6 -71 H6 L7 -63 Z"/>
  </g>
}

pub view Tuba(...g) {
  <g ...>
    <path
      class="yellow shaded"
      d="M-6 -14 C-16 16 20 16 14 -14 Q13 -28 24 -38 H-6 Q6 -28 6 -12 C6 4 -4 2 -2 -14 Z"
    />
    <ellipse class="yellow blank" cx="9" cy="-39" rx="15" ry="4"/>
  </g>
}

pub view Drum(...g) {
  <g ...>
    <circle class="red shaded" r="16"/>
    <circle class="shaded fine" r="10"/>
  </g>
}

view Cake() {
  <path d="M-38 -14 H38 M-26 -14 v5 M26 -14 v5"/>
  <circle class="fine" cx="-26" cy="-5" r="4"/>
  <circle class="fine" cx="26" cy="-5" r="4"/>
  <path class="pink solid" d="M-30 -16 V-33 H-20 V-50 H-10 V-65 H10 V-50 H20 V-33 H30 V-16 Z"/>
  <path
    stroke-width="4"
    d="M-30 -33 q5 9 10 0 q5 9 10 0 q5 9 10 0 q5 9 10 0 q5 9 10 0 q5 9 10 0 Z"
  />
  <path
    stroke-width="4"
    d="M-20 -50 q5 9 10 0 q5 9 10 0 q5 9 10 0 q5 9 10 0 Z M-10 -65 q5 8 10 0 q5 8 10 0 Z"
  />
  <circle class="red solid" cy="-70" r="2.5"/>
}

view DuckingCouple() {
  <Crouch transform="translate(-30 0)"/>
  <path class="orange" d="M-55 -14 Q-52 -23 -43 -19"/>
  <Crouch class="blue" transform="translate(16 0)"/>
  <path class="blue solid fine" d="M-12 -15 L2 -22 L-1 -20 L-4 -27 L-13 -23 L-9 -16"/>
}

view DuckingBand() {
  <Drum transform="translate(-66 -11) scale(0.65)"/>
  <Crouch class="lilac" transform="translate(-28 0)"/>
  <Crouch class="lilac" transform="translate(16 0)"/>
}

// Someone on their knees, with an arm over their head.
view Crouch(...g) {
  <g ...>
    <path class="solid" d="M-10 -17 Q2 -31 12 -16 L14 -2 H-6 L-1 -10 Z"/>
    <g class="white" transform="translate(-18 0)"><Head y={-12}/></g>
    <path d="M-5 -18 L-10 -26 L-19 -22"/>
  </g>
}

// A cake can't kneel, so its tiers are set down side by side.
view UnstackedCake() {
  <path
    class="pink solid"
    d="M-62 -2 V-19 H-22 V-2 Z M-17 -2 V-18 H13 V-2 Z M18 -2 V-14 H32 V-2 Z"
  />
  <path
    stroke-width="4"
    d="M-62 -19 q5 9 10 0 q5 9 10 0 q5 9 10 0 q5 9 10 0 Z M-17 -18 q5 9 10 0 q5 9 10 0 q5 9 10 0 Z M18 -14 q7 9 14 0 Z"
  />
  <circle class="red solid" cx="25" cy="-19" r="2.5"/>
}

view Head(y: Int) {
  <circle class="blank fine" cy={y} r="7.5"/>
  <path class="fine" d="M-2.5 {y - 1} v-0.5 m5 0 v0.5 m-5 3.5 q2.5 2 5 0"/>
}

pub view Flame() {
  <path
    class="orange shaded"
    d="M0 0 C-20 0 -19 -20 -10 -28 Q-9 -22 -5 -20 Q-6 -33 3 -40 C3 -28 16 -26 15 -12 Q14 0 0 0"
  />
  <path class="yellow solid fine" d="M0 -4 C-9 -5 -4 -13 1 -19 C3 -13 9 -5 0 -4"/>
}

pub view Photographer() {
  <path class="yellow" d="M-30 -72 L-52 0 M-30 -72 L-27 0 M-30 -72 L-6 0"/>
  <path class="shaded" d="M-28 -102 H-10 V-73 H-28 Z L-52 -96 V-80 L-28 -73 M-52 -93 h-9 v10 h9"/>
  <path class="fine" d="M-36 -99 v23 M-44 -97 v19"/>
  <path class="pink shaded" d="M14 -78 Q34 -86 46 -44 L24 -38 Z"/>
  <path
    class="pink"
    d="M29 -39 L20 -20 L25 0 h-10 M41 -42 L50 0 h-10 M18 -70 L2 -62 L-12 -74 M30 -74 L46 -86 L42 -108"
  />
  <circle class="blank" cx="8" cy="-92" r="13"/>
  <path d="M3 -96 v1 M-3 -87 q5 4 9 0 q3 0 3 -2"/>
  <path class="pink solid" d="M-5 -102 C-4 -116 30 -112 24 -96 Z M10 -110 l2 -5"/>
  <path class="yellow" d="M32 -108 h20 M34 -116 l-5 -7 M42 -118 v-10 M50 -116 l5 -7"/>
}
