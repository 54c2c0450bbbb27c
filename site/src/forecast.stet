// What's chalked in ahead of the balloon: its path, the heat on its way, and its landing.
import ./chalk/figures { Flame }
import ./chalk/grid { At }
import ./flight { Lift }
import ./game { Board }
import ./lawn

pub view Forecast(board: Board) {
  live path = board.balloon.path()
  live landing = board.balloon.landing()
  live points = ([board.balloon] + @path).map(it => "{grid.x(it.space)},{grid.y(it.height)}")

  <polyline class="path" stroke-dasharray="9 10" points={@points.join(" ")}/>
  for step in @path if step.space < @landing key step.space {
    <At
      class="step"
      class.red={board.lawn.ending(step) is not none}
      space={step.space}
      height={step.height}
    >
      <circle class="blank" r="0.75em"/>
      <text y="0.35em">"{step.height}"</text>
    </At>
  }
  <At id="landing" class="yellow" space={@landing}>
    <path stroke-width="6" d="M-14 -12 L14 13 M15 -13 L-13 13"/>
    <text class="caption" y="40">"landing"</text>
  </At>
  for lift in board.balloon.lifts() {
    <Heat lift={lift} turns={lift.space - board.balloon.space} is_late={lift.space > @landing}/>
  }
}

// The heat waits in the air over the space where it will arrive, clear of everything on the lawn.
view Heat(lift: Lift, turns: Int, is_late: Bool) {
  <At
    id="heat-{turns}"
    class="heat orange"
    class.late={is_late}
    space={lift.space}
    height={max(lift.height, lawn.marquee_height)}
  >
    <path
      class="fine"
      d="M-13 -30 q-6 -7 0 -13 t0 -13 M0 -32 q-6 -7 0 -13 t0 -13 M13 -30 q-6 -7 0 -13 t0 -13"
    />
    <text class="amount" y="-68">"+{lift.heat}"</text>
    <g transform="translate(0 -108)"><Flame/></g>
    <text class="caption" y="-158">
      if is_late { "too late" } else if turns == 1 { "next turn" } else { "in 2 turns" }
    </text>
  </At>
}
