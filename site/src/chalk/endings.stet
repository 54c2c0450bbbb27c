// The five catastrophes, and the one good landing.
import rules/lawn { Ending }
import ./figures { Balloon, Bride, Drum, Groom, Musician, Tuba }

pub view Aftermath(ending: Ending) {
  match ending {
    :grass => <SafeLanding/>
    :couple => <Elopement/>
    :band => <LastNote/>
    :cake => <Splat/>
    :marquee => <Collapse/>
    :lake => <Splash/>
  }
}

view SafeLanding() {
  <Balloon/>
  <path d="M9 -26 l14 -8 l5 -14"/>
  <Debris class="pink" reach={78}><path stroke-width="5" d="M0 0 l4 5"/></Debris>
  <Debris class="green" reach={104}><path d="M-5 0 q5 -8 5 0 t6 0"/></Debris>
  <Noise class="green" word="phew!"/>
}

view Elopement() {
  <g transform="translate(0 -34) rotate(9)">
    <Bride transform="translate(14 14) rotate(14)"/>
    <Balloon/>
  </g>
  <Groom transform="translate(2 -11) rotate(-88)"/>
  <Debris class="red" reach={96}>
    <path class="solid fine" d="M0 5 c-14 -9 -5 -16 0 -9 c5 -7 14 0 0 9"/>
  </Debris>
  <Noise class="red" word="I do?!"/>
}

view LastNote() {
  <Musician transform="translate(-16 -10) rotate(-84)"/>
  <Musician transform="translate(62 -70) rotate(172)"/>
  <Drum transform="translate(4 -11) scale(1.7 0.65)"/>
  <g transform="translate(2 -20) rotate(-7)"><Balloon/></g>
  <Tuba transform="translate(-62 -46) rotate(-48)"/>
  <Debris class="lilac" reach={112}>
    <path class="solid fine" d="M0 4 V-12 l7 4 l-7 -2 V4 c-2 6 -12 1 0 -2"/>
  </Debris>
  <Noise class="lilac" word="PARP!"/>
}

view Splat() {
  <g transform="translate(0 -16) rotate(6)"><Balloon/></g>
  <path
    class="pink solid"
    d="M-58 -2 Q-66 -16 -46 -14 Q-56 -40 -32 -24 Q-28 -44 -16 -24 Q0 -14 16 -24 Q32 -46 33 -22 Q60 -38 48 -13 Q68 -14 60 -2 Z"
  />
  <path
    stroke-width="5"
    d="M-42 -12 q7 9 14 -2 q7 10 14 1 q7 9 14 1 q7 8 14 -2 q7 10 14 0 q7 9 12 2"
  />
  <circle class="red solid" cx="5" cy="-67" r="3.5"/>
  <circle class="fine" cx="84" cy="-5" r="4"/>
  <Debris class="pink" reach={76}><path class="solid" d="M0 9 C-14 -10 14 -10 0 9"/></Debris>
  <Debris reach={104}><path class="solid" d="M0 6 C-9 -7 9 -7 0 6"/></Debris>
  <Noise class="pink" word="SPLAT!"/>
}

view Collapse() {
  <g transform="translate(0 -28) rotate(-10)"><Balloon/></g>
  <path class="yellow" d="M-40 0 L-66 -82 M38 0 L60 -48 L86 -56"/>
  <path
    class="shaded"
    d="M-78 -1 Q-62 -30 -62 -70 Q-10 -10 60 -50 Q60 -20 80 -1 Q60 -12 44 -1 Q20 -10 0 -1 Q-40 -12 -78 -1"
  />
  <path
    class="blue solid fine"
    d="M-48 -55 L-54 -6 L-36 -6 L-33 -46 Z M-12 -38 L-14 -4 L4 -2 V-35 Z M26 -37 L28 -4 L46 -2 L41 -41 Z"
  />
  <Debris class="blue" reach={112}><path class="shaded fine" d="M-7 -5 H7 L0 8 Z"/></Debris>
  <Noise class="blue" word="FLUMP!"/>
}

view Splash() {
  <g transform="translate(0 14) rotate(8)"><Balloon/></g>
  <path
    class="blue shaded"
    d="M-36 18 Q-34 -8 -50 -26 Q-30 -22 -22 0 Q-10 8 0 0 Q12 8 24 0 Q32 -24 52 -28 Q38 -8 40 18"
  />
  <Debris class="blue" reach={78}><path class="solid fine" d="M0 9 C-12 -9 12 -9 0 9"/></Debris>
  <Noise class="blue" word="SPLOSH!"/>
}

// Scatters copies of a small drawing to either side of the balloon.
view Debris(reach: Int, children: view(), ...g) {
  <g ...>
    <g class="debris">
      for i, angle in [-84, -63, -44, 42, 62, 86] key i {
        <g transform="translate(0 -36) rotate({angle}) translate(0 -{reach + i % 2 * 9})">
          children()
        </g>
      }
    </g>
  </g>
}

view Noise(word: Str, ...g) {
  <g ...><text class="noise" transform="translate(0 -208) rotate(-6)">{word}</text></g>
}
