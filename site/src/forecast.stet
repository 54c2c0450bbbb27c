// What's chalked in ahead of the balloon: its path, the heat on its way, and its landing.
import rules/balloon { Lift, biggest_card }
import rules/game { Walk }
import rules/lawn { Ending }
import rules/outlook { Outlook }
import ./chalk/figures { Flame }
import ./chalk/grid { At }

pub view Forecast(outlook: Outlook) {
  live balloon = outlook.board.balloon
  live cross = outlook.cross()
  live obstacle = outlook.obstacle()
  live points =
    [point(@balloon.space, @balloon.height)] + outlook.steps.map(it => point(it.space, it.height))

  <polyline class="path" stroke-dasharray="9 10" points={@points.join(" ")}/>
  for step in outlook.steps if step.space < @cross {
    <At class="step" class.red={step.touches is not none} space={step.space} height={step.height}>
      <circle class="blank" r="0.75em"/>
      <text y="0.35em">"{step.height}"</text>
    </At>
    if @obstacle is some(hit) and hit.space == step.space {
      <Obstacle thing={hit.ending} space={step.space} height={step.height}/>
    }
  }
  <Cross space={@cross} below={outlook.under_cross()} is_safe={outlook.is_cross_safe()}/>
  for lift in @balloon.lifts() {
    <Heat lift={lift} turns={lift.space - @balloon.space} is_late={outlook.is_too_late(lift)}/>
  }
}

fn point(space: Int, height: Int) -> Text { "{grid.x(space)},{grid.y(height)}" }

// The name goes under the step's number, clear of any heat, unless there's no room above the grass.
view Obstacle(thing: Ending, space: Int, height: Int) {
  <At id="obstacle" class="obstacle red" space={space} height={height}>
    <text y={if height > 1 { "1.8em" } else { "-1.3em" }}>
      "{thing.name}!"
    </text>
  </At>
}

// Unless it's a safe landing, the cross is drawn as a warning sign.
view Cross(space: Int, below: Ending, is_safe: Bool) {
  <At id="landing" class={if is_safe { "yellow" } else { "red" }} space={space}>
    if is_safe {
      <path stroke-width="6" d="M-14 -12 L14 13 M15 -13 L-13 13"/>
      <text class="caption" y="40">"landing"</text>
    } else {
      <path class="sign blank" stroke-width="5" d="M0 -34 L35 27 L-35 26 Z"/>
      <path stroke-width="6" d="M-9 -3 L9 16 M10 -3 L-9 16"/>
      <text class="caption" y="48">
        if below == :grass { "blocked" } else { "{below.name}!" }
      </text>
    }
  </At>
}

// The heat waits in the air over the space where it will arrive, clear of everything on the lawn.
view Heat(lift: Lift, turns: Int, is_late: Bool) {
  <At
    id="heat-{turns}"
    class="heat orange"
    class.late={is_late}
    space={lift.space}
    height={max(lift.height, lawn.marquee_height)}
  >
    <text class="amount" y="-34">"+{lift.heat}"</text>
    <g transform="translate(0 -72)"><Flame/></g>
    if is_late {
      <path class="strike red" d="M-30 -32 L30 -62"/>
    }
    <text class="caption" y="-118">
      if is_late { "too late" } else if turns == 1 { "next turn" } else { "in 2 turns" }
    </text>
  </At>
}

// An arrow for each move that the photographer could make, marked with the card that it takes.
pub view Threats(walks: [Walk]) {
  for threat in threats(walks) key (threat.from, threat.to) {
    <Arrow from={threat.from} to={threat.to} label={threat.card} label_x={threat.label_x}/>
  }
}

data Threat { card: Int, from: Int, to: Int, label_x: Int = 0 }

// Each arrow's number goes between two spaces, clear of the lawn's numbers. The shortest arrows
// choose first, and take the free gap that's nearest their middle.
fn threats(walks: [Walk]) -> List<Threat> {
  var arrows = walks.map(it => Threat { card: it.card, from: grid.x(it.from), to: grid.x(it.to) })
  var taken = List<Int>()
  for card in 1..=biggest_card {
    for edit arrow in arrows {
      if arrow.card != card { continue }
      arrow.label_x = gaps_under(arrow).first_where(gap => not taken.has(gap))
        else panic("no deal crowds its arrows that much")
      taken.push(arrow.label_x)
    }
  }

  arrows
}

// The middle one comes first. Each is set back a little, as the arrow's tip is.
fn gaps_under(arrow: Threat) -> List<Int> {
  way = if arrow.to > arrow.from { 1 } else { -1 }
  List
    .filled_by(arrow.card, i => grid.x(i) + grid.space_width / 2)
    .sorted_by(along => (2 * along - grid.x(arrow.card)).abs())
    .map(along => arrow.from + way * (along - 8))
}

view Arrow(from: Int, to: Int, label: Int, label_x: Int) {
  live top = grid.ground + 10
  live dip = 20 + 6 * label
  live back = if to > from { -1 } else { 1 }
  live tip = to + 16 * @back

  <g class="threat pink">
    <path d="M{from} {@top} C{from} {@top + @dip} {@tip + 30 * @back} {@top + @dip} {@tip} {@top}"/>
    <path d="M{@tip + 14 * @back} {@top + 2} L{@tip} {@top} l{2 * @back} 14"/>
    <g transform="translate({label_x} {@top + @dip * 3 / 4})">
      <circle class="blank fine" r="0.62em"/>
      <text y="0.35em">"{label}"</text>
    </g>
  </g>
}
