// The 48 ways in which one block can be turned or mirrored against another.

// 0 is x, 1 is y and 2 is z.
pub type Axis = Int where 0 <= it < 3

pub table Direction | axis: Axis | is_backward: Bool {
  plus_x            | 0          | false
  minus_x           | 0          | true
  plus_y            | 1          | false
  minus_y           | 1          | true
  plus_z            | 2          | false
  minus_z           | 2          | true
}

table direction_along(axis: Axis, is_backward: Bool) -> Direction {
  0 | false => :plus_x
  0 | true  => :minus_x
  1 | false => :plus_y
  1 | true  => :minus_y
  2 | false => :plus_z
  2 | true  => :minus_z
}

// Says where each of a turned block's own axes points, in the axes of whoever is looking at it.
// `Orientation { x: :plus_y, y: :minus_x }` is a quarter turn about z.
pub data Orientation { x: Direction = :plus_x, y: Direction = :plus_y, z: Direction = :plus_z }
  where x.axis != y.axis and y.axis != z.axis and x.axis != z.axis

// Returns none if two of the directions are along one axis. Use it for directions from a file.
pub fn Orientation.checked(x: Direction, y: Direction, z: Direction) -> Orientation? {
  if x.axis == y.axis or y.axis == z.axis or x.axis == z.axis { return none }
  Orientation { x, y, z }
}

// Lists the 24 rotations and their 24 mirror images.
pub fn Orientation.all() -> List<Orientation> {
  Direction.all.flat_map(x => {
    Direction.all.flat_map(y => Direction.all.filter_map(z => Orientation.checked(x, y, z)))
  })
}

// Returns where one of the turned block's axes points.
pub fn Orientation.direction(self, axis: Axis) -> Direction {
  match axis {
    0 => @x
    1 => @y
    2 => @z
  }
}

// Returns how the viewer is turned, as the turned block sees it.
pub fn Orientation.inverse(self) -> Orientation {
  claim every axis in 0..3 {
    result.direction(@direction(axis).axis) == direction_along(axis, @direction(axis).is_backward)
  }

  @own_orientation(Orientation {})
}

// Takes how the viewer sees a second block turned, and returns how this one sees it.
pub fn Orientation.own_orientation(self, seen: Orientation) -> Orientation {
  Orientation { x: @own_direction(seen.x), y: @own_direction(seen.y), z: @own_direction(seen.z) }
}

// Returns the turned block's name for one of the viewer's directions.
fn Orientation.own_direction(self, seen: Direction) -> Direction {
  axis: Axis = if @x.axis == seen.axis { 0 } else if @y.axis == seen.axis { 1 } else { 2 }
  direction_along(axis, @direction(axis).is_backward != seen.is_backward)
}

// Takes a size along the viewer's axes, and returns it along the turned block's.
pub fn Orientation.own_size(self, size: [Int; 3]) -> [Int; 3] {
  [size[@x.axis], size[@y.axis], size[@z.axis]]
}

// Takes a side or a vector in the viewer's axes, and returns it in the turned block's.
pub fn Orientation.own_vector(self, vector: [Int; 3]) -> [Int; 3] {
  [@x.component(vector), @y.component(vector), @z.component(vector)]
}

fn Direction.component(self, vector: [Int; 3]) -> Int {
  if @is_backward { -vector[@axis] } else { vector[@axis] }
}
