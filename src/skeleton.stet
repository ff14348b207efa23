// The strokes of each character. They hang on guides, so one skeleton serves for every size.
import ./glyph { Point }
import ./pen { Stroke }

pub const characters: List<Char> = "abcdefghijklmnopqrstuvwxyz0123456789".char_list()

// Looking a character up leads back to its own glyph.
pub proof fn is_listed_once(index: Int) {
  require 0 <= index < characters.size
  claim characters.find(characters[index]) == index
}

// Alternate shapes for a few characters, such as a, y and 0.
pub type Forms = book | simple | script

// The left guide and the baseline are both at 0.
pub data Guides {
  right: Int,
  mean: Int,    // The top of short letters, such as x.
  top: Int,     // The top of tall letters, such as b.
  figure: Int,  // The top of digits.
  low: Int,     // The bottom of tails, such as p's.
  dot: Int,     // The dots of i and j.
}

// The height of the middle bar in a, e and s.
pub fn Guides.waist(self) -> Int { (@mean + 1) / 2 }

pub fn strokes(char: Char, guides: Guides, forms: Forms) -> List<Stroke> {
  if char.is_digit() { digit(char, guides, forms) } else { letter(char, guides, forms) }
}

fn stem(x: Int, bottom: Int, top: Int) -> Stroke { :line([(x, bottom), (x, top)]) }
fn bar(y: Int, left: Int, right: Int) -> Stroke { :line([(left, y), (right, y)]) }
fn diagonal(from: Point, to: Point) -> Stroke { :line([from, to]) }

fn letter(char: Char, guides: Guides, forms: Forms) -> List<Stroke> {
  Guides { right, mean, top, low, dot, .. } = guides
  waist = guides.waist()

  // The middle may fall between two columns, and then symmetrical letters use both.
  middle = right / 2
  far_middle = right - middle

  bowl: Stroke = :ring((0, 0), (right, mean))
  arch: Stroke = :curve([(0, 0), (0, mean), (right, mean), (right, 0)])
  cup: Stroke = :curve([(0, mean), (0, 0), (right, 0), (right, mean)])
  tail: Stroke = :curve([(right, mean), (right, low), (0, low)])
  feet: List<Stroke> = [:foot((0, 0)), :foot((right, 0))]
  heads: List<Stroke> = [:spur((0, mean)), :spur((right, mean))]
  wings: List<Stroke> = [:spur((0, mean)), :flick((right, mean))]

  match char {
    'a' if forms is :book => [
      :curve([(1, mean), (right, mean), (right, 0)]),
      :curve([(right, waist), (0, waist), (0, 0), (right, 0)]),
      :flick((right, 0)),
    ]
    'a' => [bowl, stem(right, 0, mean), bar(0, right, right + 1)]  // The toe tells it from an o.
    'b' => [bowl, stem(0, 0, top), :spur((0, top))]
    'c' => [:curve([(right, mean), (0, mean), (0, 0), (right, 0)]), :beak((right, mean), -1)]
    'd' => [bowl, stem(right, 0, top), :spur((right, top)), :flick((right, 0))]
    'e' => [
      :curve([(right, waist), (right, mean), (0, mean), (0, 0), (right, 0)]),
      bar(waist, 0, right),
    ]
    'f' => [:curve([(right, top), (1, top), (1, 0)]), bar(mean - 1, 0, right - 1), :foot((1, 0))]
    'g' => [bowl, tail, :flick((right, mean))]
    'h' => feet + [arch, stem(0, 0, top), :spur((0, top))]
    'i' => upright(mean, right, forms) + [stem(middle, dot, dot)]
    'j' => [
      :curve([(right - 1, mean), (right - 1, low), (0, low)]),
      bar(mean, 1, right - 1),
      stem(right - 1, dot, dot),
      :beak((0, low), 1),
    ]
    'k' => [
      stem(0, 0, top),
      diagonal((1, waist), (right, mean)),
      diagonal((1, waist), (right, 0)),
      :spur((0, top)),
      :foot((0, 0)),
      :flick((right, 0)),
    ]
    'l' => upright(top, right, :script)
    'm' => [
      :curve([(0, mean), (right, mean), (right, 0)]),
      stem(0, 0, mean),
      stem(middle, if forms is :simple { 2 } else { 0 }, mean),
      :spur((0, mean)),
      :flick((right, 0)),
    ]
    'n' => feet + [arch, stem(0, 0, mean), :spur((0, mean))]
    'o' => [bowl]
    'p' => [bowl, stem(0, low, mean), :spur((0, mean)), :foot((0, low))]
    'q' => [bowl, stem(right, low, mean), :flick((right, low)), :foot((right, low))]
    'r' => [
      :curve([(0, 0), (0, mean), (right, mean)]),
      stem(0, 0, mean),
      :spur((0, mean)),
      :foot((0, 0)),
      :beak((right, mean), -1),
    ]
    's' => [:curve([(right, mean), (0, mean), (0, waist), (right, waist), (right, 0), (0, 0)])]
    't' => [:curve([(1, mean + 2), (1, 0), (right, 0)]), bar(mean, 0, right), :beak((right, 0), 1)]
    'u' => heads + [cup, stem(right, 0, mean), :flick((right, 0))]
    'v' => wings + [diagonal((0, mean), (middle, 0)), diagonal((right, mean), (far_middle, 0))]
    'w' => wings + [
      :line([(0, mean), (0, 1), (1, 0), (middle - 1, 0), (middle, 1), (middle, waist + 1)]),
      :line([(right, mean), (right, 1), (right - 1, 0), (middle + 1, 0)]),
    ]
    'x' => wings + [
      diagonal((0, mean), (right, 0)),
      diagonal((right, mean), (0, 0)),
      :spur((0, 0)),
      :flick((right, 0)),
    ]
    'y' if forms is :book => wings + [
      diagonal((0, mean), (middle, 0)),
      :line([(right, mean), (far_middle, 0), (1, low), (0, low)]),
    ]
    'y' => heads + [cup, tail]
    'z' => [
      :line([(0, mean), (right, mean), (right, mean - 1), (0, 1), (0, 0), (right, 0)]),
      :beak((0, mean), -1),
    ]
    else => panic("there's no skeleton for {char}")
  }
}

// The body of i and l, which spreads out to fill a fixed-width cell.
fn upright(top: Int, right: Int, forms: Forms) -> List<Stroke> {
  middle = right / 2
  head = bar(top, 0, middle)
  match forms {
    :book => [head, stem(middle, 0, top), bar(0, 0, 2 * middle)]
    :simple => [head, stem(middle, 0, top), :foot((middle, 0))]
    :script => [head, :curve([(middle, top), (middle, 0), (right, 0)])]
  }
}

fn digit(char: Char, guides: Guides, forms: Forms) -> List<Stroke> {
  right = guides.right
  top = guides.figure
  waist = (top + 1) / 2
  middle = right / 2
  oval: Stroke = :ring((0, 0), (right, top))

  match char {
    '0' => match forms {
      :book => [oval, :thread((0, 2), (right, top - 2))]
      :simple => [
        oval,
        :thread((middle, top / 2), (right - middle, top / 2)),
        :thread((middle, waist), (right - middle, waist)),
      ]
      :script => [oval, :thread((0, top - 2), (right, 2))]
    }
    '1' => [
      bar(top, middle - 1, middle),
      bar(top - 1, 0, middle),
      stem(middle, 0, top),
      bar(0, 0, 2 * middle),
    ]
    '2' => [
      :curve([(0, top), (right, top), (right, waist), (0, waist), (0, 0)]),
      bar(0, 0, right),
      :beak((right, 0), 1),
    ]
    '3' => [
      :curve([(0, top), (right, top), (right, waist), (1, waist)]),
      :curve([(1, waist), (right, waist), (right, 0), (0, 0)]),
    ]
    '4' => [
      :curve([(0, top), (0, waist - 1), (right, waist - 1)]),
      stem(right, 0, top),
      :spur((0, top)),
      :foot((right, 0)),
    ]
    '5' => [
      :line([(right, top), (0, top), (0, waist)]),
      :curve([(0, waist), (right, waist), (right, 0), (0, 0)]),
    ]
    '6' => [:curve([(right - 1, top), (0, top), (0, waist / 2)]), :ring((0, 0), (right, waist))]
    '7' => [
      :line([(0, top), (right, top), (right, top - 1), (1, 0)]),
      :beak((0, top), -1),
      :foot((1, 0)),
    ]
    '8' => [:ring((0, 0), (right, waist)), :ring((0, waist), (right, top))]
    '9' => [
      :curve([(1, 0), (right, 0), (right, top - waist / 2)]),
      :ring((0, top - waist), (right, top)),
    ]
    else => panic("there's no skeleton for {char}")
  }
}
