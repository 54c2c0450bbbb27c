// The parts of the picture that never change.
import rules/balloon { lake, last_space }
import ./grid { ground }

pub view Scenery() {
  <Sky/>
  <Hills/>
  <Fence/>
  <Grass/>
  <Lake/>
}

// The numbers by which spaces and heights are counted.
pub view Rulers() {
  for height in 2..=10 by 2 {
    <path class="fine" opacity="0.2" stroke-dasharray="1 9" d="M44 {grid.y(height)} H1180"/>
    <text x="20" y={grid.y(height) + 7} opacity="0.6">"{height}"</text>
  }
  <g class="green">
    for space in 1..=last_space { <text x={grid.x(space)} y={ground + 72}>"{space}"</text> }
  </g>
  <text class="blue" x={grid.x(lake) + 20} y={ground + 72}>"lake"</text>
}

view Sky() {
  <g class="yellow" opacity="0.7" transform="translate(1110 80)">
    <path class="shaded" d="M2 -30 C-40 -30 -40 30 0 30 S42 -28 -4 -31"/>
    for angle in 0..360 by 30 {
      <path transform="rotate({angle})" d="M0 -40 l1 -{8 + angle % 60 / 4}"/>
    }
  </g>
  <Cloud transform="translate(330 48)"/>
  <Cloud transform="translate(860 115) scale(1.3)"/>
  <Cloud transform="translate(1060 250) scale(-0.7 0.7)"/>
  <path class="fine faint" d="M660 60 q9 -9 15 2 q7 -11 16 -4 M702 84 q7 -7 11 2 q6 -9 13 -3"/>
}

view Cloud(...g) {
  <g ...>
    <path
      class="faint"
      d="M-55 12 C-80 8 -66 -20 -42 -12 C-38 -42 4 -42 10 -18 C26 -34 52 -22 48 -6 C72 -8 74 14 50 13 Q0 17 -48 13"
    />
    <path opacity="0.07" stroke-width="13" d="M-48 2 L-20 -20 L-24 4 L0 -14 L2 4 L30 -13 L34 4"/>
  </g>
}

view Hills() {
  <g class="green fine" opacity="0.2">
    <path d="M40 470 Q200 400 380 462 M330 446 Q560 385 760 458 M700 440 Q900 380 1190 470"/>
    <path d="M905 414 v-52 l11 -30 l11 30 v54 M927 386 h30 l10 14 v20 M912 372 v-6 q4 -6 8 0 v6"/>
    <path d="M225 432 v-20 c-30 0 -22 -44 0 -44 s30 44 0 44 M640 424 v-16 c-24 0 -18 -36 0 -36 s24 36 0 36"/>
  </g>
}

view Fence() {
  <path
    class="fine faint"
    d="M6 {ground} v-44 l5 -7 l5 7 v44 M28 {ground} v-44 l5 -7 l5 7 v44 M0 488 h44 M0 506 h44"
  />
}

view Grass() {
  <g class="green" transform="translate(0 {ground})">
    <path
      opacity="0.09"
      stroke-width="22"
      d="M14 16 Q300 11 520 17 T1036 15 M60 34 Q400 40 660 33 T1020 35"
    />
    <path stroke-width="3.5" d="M4 1 Q140 -2 290 1 T560 0 T820 1 T1050 0 q8 6 12 22"/>
    for space in 1..=last_space {
      <path d="M{grid.x(space) - 50} -3 l-1 17"/>
      <path
        class="fine"
        d="M{grid.x(space) - 38 + space * 37 % 70} -1 l-4 -8 m7 8 l0 -11 m3 11 l5 -8"
      />
    }
  </g>
}

view Lake() {
  <g class="blue" transform="translate({grid.x(lake)} {ground})">
    <path opacity="0.16" stroke-width="20" d="M-26 18 H88 M-16 36 H80"/>
    <path d="M-42 4 q9 9 18 0 q9 9 18 0 q9 9 18 0 q9 9 18 0 q9 9 18 0 q9 9 18 0 q9 9 18 0 q6 6 12 3"/>
    <path class="fine" d="M-22 24 q8 6 16 0 q8 6 16 0 M38 32 q8 6 16 0 q8 6 16 0"/>
    <path class="green fine" d="M-48 0 q1 -22 -4 -38 M-43 2 q2 -18 8 -30"/>
    <path class="orange" stroke-width="6" d="M-52 -38 l-3 -10 M-35 -28 l4 -9"/>
    <g transform="translate(68 4)">
      <path
        class="yellow shaded"
        d="M-8 -14 C-22 -18 -14 -33 -5 -28 Q1 -24 -2 -14 Q10 -10 18 -17 Q18 1 0 1 Q-16 0 -8 -14"
      />
      <path class="orange" d="M-15 -23 l-7 2"/>
    </g>
  </g>
}
