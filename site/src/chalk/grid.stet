// Where spaces and heights are in the picture.

pub const width = 1200
pub const depth = 640
pub const ground = 520
pub const space_width = 100
pub const height_step = 39

// This leaves room for the whole balloon at height 10, the greatest that any flight reaches.
pub const top = -40

pub fn x(space: Int) -> Int { space * space_width }

pub fn y(height: Int) -> Int { ground - height * height_step }

// Puts a drawing on the grid. It jumps to a new place, unless it has scene.css's class `glides`.
pub view At(space: Int, height: Int = 0, children: view(), ...g) {
  <g style.transform="translate({x(space)}px, {y(height)}px)" ...>children()</g>
}
