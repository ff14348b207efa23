// Turns the strokes of a skeleton into pixels.
import ./glyph { Point }

pub type Stroke =
  | line(List<Point>)     // Its corners stay sharp.
  | curve(List<Point>)    // Its corners are as round as the pen makes them.
  | ring(Point, Point)    // A closed curve, given by two opposite corners.
  | thread(Point, Point)  // A line that's one pixel thick, whatever the nib.
  | spur(Point)           // A serif to the left of a stem.
  | flick(Point)          // A serif to the right of a stem.
  | foot(Point)           // A serif on both sides of a stem.
  | beak(Point, Int)      // A serif on the end of a bar, which points up (1) or down (-1).

pub type Serifs = sans | spurs | feet | slab

// The nib is a rectangle, and a stroke is the path of its lower left pixel.
pub data Pen {
  nib_width: Int = 1,
  nib_height: Int = 1,
  // How far a curve leaves its path before a corner, across and up.
  corner: (Int, Int) = (0, 0),
  serifs: Serifs = :sans,
  // At this height the nib is one pixel tall, for a bar that's squeezed between two others.
  hairline_at: Int? = none,
}

pub fn Pen.draw(self, strokes: [Stroke]) -> List<Point> {
  var ink = List<Point>()
  for stroke in strokes {
    path = @path(stroke)
    pen = if stroke is :thread(_, _) { Pen {} } else { self }
    for i in 1..path.size { pen.draw_segment(edit ink, path[i - 1], path[i]) }
  }

  ink
}

// Returns the points to join with straight lines. A serif that this pen leaves out has none.
fn Pen.path(self, stroke: Stroke) -> List<Point> {
  match stroke {
    :line(points) => points
    :curve(points) => @rounded(points)
    :ring((left, bottom), (right, top)) => {
      // Going one side too far gives all four corners two neighbors. The loose ends are dropped.
      corners: List<Point> = [(left, bottom), (left, top), (right, top), (right, bottom)]
      path = @rounded(corners + corners[..3])
      copy path[1..path.size - 1]
    }
    // It runs where the middle of the nib would. Its ends round opposite ways, to keep it centered.
    :thread(from, to) => [
      (from.0 + @nib_width / 2, from.1 + @nib_height / 2),
      (to.0 + (@nib_width - 1) / 2, to.1 + @nib_height / 2),
    ]
    :spur((x, y)) if @serifs is not :sans => [(x - 1, y), (x, y)]
    :flick((x, y)) if @serifs is not :sans => [(x, y), (x + 1, y)]
    :foot((x, y)) if @serifs is :feet | :slab => [(x - 1, y), (x + 1, y)]
    :beak((x, y), direction) if @serifs is :slab => [(x, y), (x, y + direction)]
    :spur(_) | :flick(_) | :foot(_) | :beak(_, _) => []
  }
}

// At this size, a corner that's cut off looks round.
fn Pen.rounded(self, points: [Point]) -> List<Point> {
  var path: List<Point> = [points[0]]
  for i in 1..points.size - 1 {
    before = points[i - 1]
    after = points[i + 1]
    limit = min(@room_to_turn(points[i], before), @room_to_turn(points[i], after)) + 1
    path.push(@cut(points[i], before, limit))
    path.push(@cut(points[i], after, limit))
  }

  path + [points[points.size - 1]]
}

// Returns where the curve meets the side that runs from a corner to its neighbor.
fn Pen.cut(self, corner: Point, neighbor: Point, limit: Int) -> Point {
  room = min(@room_to_turn(corner, neighbor), limit)
  x = corner.0 + (neighbor.0 - corner.0).sign() * min(@corner.0, room)
  y = corner.1 + (neighbor.1 - corner.1).sign() * min(@corner.1, room)
  (x, y)
}

// A corner leaves some of each side straight, so that the inside of a bowl doesn't come to a point.
// The shortest sides are the exception, or they could never be round.
fn Pen.room_to_turn(self, from: Point, to: Point) -> Int {
  length = steps_between(from, to)
  nib = if from.1 == to.1 { @nib_width } else { @nib_height }
  if length < 2 { 0 } else { max((length - nib) / 2, 1) }
}

fn steps_between(from: Point, to: Point) -> Int {
  max((to.0 - from.0).abs(), (to.1 - from.1).abs())
}

fn Pen.draw_segment(self, edit ink: List<Point>, from: Point, to: Point) {
  steps = max(steps_between(from, to), 1)
  for step in 0..=steps {
    x = from.0 + share(to.0 - from.0, step, steps)
    y = from.1 + share(to.1 - from.1, step, steps)
    height = if @hairline_at == y { 1 } else { @nib_height }
    for across in 0..@nib_width {
      for up in 0..height { ink.push((x + across, y + up)) }
    }
  }
}

// Rounds the same way in both directions, so that the two arms of a v mirror each other.
fn share(length: Int, step: Int, steps: Int) -> Int {
  length.sign() * ((2 * length.abs() * step + steps - 1) / (2 * steps))
}
