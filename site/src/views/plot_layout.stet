// Where things go on the plot, in the units of its viewBox.
import unicode
import ../rules/tally

pub const width = 680.0
pub const height = 480.0
pub const left = 56.0
pub const right = 660.0
pub const top = 24.0
pub const bottom = 428.0

pub data Point { x: F64, y: F64 }

// Both axes share one scale, so that "as expected" always runs from corner to corner.
pub data Scale { step: Int, steps: Int }

// Fits round ticks to the largest figure, with some room above it.
pub fn Scale.new(largest: F64) -> Scale {
  needed = max(largest * 1.04, 4.0)
  var power = 1
  loop {
    for multiple in [1, 2, 5] {
      step = multiple * power
      steps = (needed / F64(step)).ceil().to_int_clamped()
      if steps <= 10 { return Scale { step, steps } }
    }

    power *= 10
  }
}

pub fn Scale.ticks(self) -> List<Int> { List.filled_by(@steps + 1, at => at * @step) }

fn Scale.limit(self) -> F64 { F64(@step * @steps) }

pub fn Scale.point(self, expected: F64, actual: F64) -> Point {
  Point {
    x: (left + (right - left) * expected / @limit()).round_to(1),
    y: (bottom - (bottom - top) * actual / @limit()).round_to(1),
  }
}

// The outline of the range that luck explains. It always has the same number of corners, so that
// the browser can ease one shape into the next. They're closest near zero, where it bends most.
pub fn Scale.luck_outline(self) -> List<Point> {
  corners = 40
  var upper = List<Point>(), lower = List<Point>()
  for at in 0..=corners {
    expected = @limit() * (F64(at) / F64(corners)).powi(2)
    (low, high) = tally.luck_range(expected)
    upper.push(@point(expected, high))
    lower.push(@point(expected, max(low, 0.0)))
  }

  upper + lower.reversed()
}

pub const dot_radius = 12.0
const name_half_height = 8.0

// The room that a name takes.
data Label { center: Point, half_width: F64 }

// The places where a name's middle may go, from its dot's, in order of preference.
fn name_offsets(half_width: F64) -> List<Point> {
  beside = half_width + dot_radius + 3.0
  [
    Point { x: beside, y: 0.0 },
    Point { x: -beside, y: 0.0 },
    Point { x: 0.0, y: -22.0 },
    Point { x: 0.0, y: 22.0 },
  ]
}

// Finds an offset for each dot's name that's clear of the dots and of the names before it. A dot in
// a crowd gets none, and shows just its initial.
pub fn place_names(dots: [Point], names: [Text]) -> List<Point?> {
  var offsets = List<Point?>(), placed = List<Label>()
  for at, dot in dots {
    half_width = max(20.0, 3.8 * F64(unicode.display_width(names[at])))
    offset: Point? = name_offsets(half_width)
      .first_where(one => is_clear(Label { center: dot.plus(one), half_width }, dots, placed))
    if offset is some(found) { placed.push(Label { center: dot.plus(found), half_width }) }
    offsets.push(offset)
  }

  offsets
}

fn is_clear(name: Label, dots: [Point], placed: [Label]) -> Bool {
  Label { center, half_width } = name
  is_inside = left + half_width <= center.x <= width - half_width and top <= center.y <= bottom
  is_inside
    and not dots.any(
      dot => center.is_within(dot, half_width + dot_radius, name_half_height + dot_radius)
    )
    and not placed.any(
      other => center.is_within(other.center, half_width + other.half_width, 2.0 * name_half_height)
    )
}

fn Point.plus(self, other: Point) -> Point { Point { x: @x + other.x, y: @y + other.y } }

fn Point.is_within(self, other: Point, across: F64, down: F64) -> Bool {
  (@x - other.x).abs() < across and (@y - other.y).abs() < down
}
