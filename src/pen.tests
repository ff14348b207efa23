// Returns the rows of a drawing from the top, with spaces between them.
fn picture(pen: Pen, strokes: [Stroke]) -> Text {
  ink = pen.draw(strokes)
  xs = ink.map(point => point.0).sorted()
  ys = ink.map(point => point.1).sorted()
  var text = ""
  for y in reverse ys[0]..ys[ys.size - 1] + 1 {
    for x in xs[0]..=xs[xs.size - 1] {
      text.push(if ink.has((x, y)) { '#' } else { '.' })
    }

    if y > ys[0] { text.push(' ') }
  }

  text
}

test "the nib sets the thickness of stems and bars" {
  ell: Stroke = :line([(0, 2), (0, 0), (2, 0)])
  expect picture(Pen {}, [ell]) == "#.. #.. ###"
  expect picture(Pen { nib_width: 2 }, [ell]) == "##.. ##.. ####"
  expect picture(Pen { nib_height: 2 }, [ell]) == "#.. #.. ### ###"
}

test "a ring is as round as the pen" {
  ring: Stroke = :ring((0, 0), (5, 5))
  expect picture(Pen {}, [ring]) == "###### #....# #....# #....# #....# ######"
  expect picture(Pen { corner: (1, 1) }, [ring]) == ".####. #....# #....# #....# #....# .####."
  expect picture(Pen { corner: (9, 9) }, [ring]) == "..##.. .#..#. #....# #....# .#..#. ..##.."
}

test "a curve is rounded, and a line isn't" {
  pen = Pen { corner: (1, 1) }
  expect picture(pen, [:curve([(0, 2), (0, 0), (2, 0)])]) == "#.. #.. .##"
  expect picture(pen, [:line([(0, 2), (0, 0), (2, 0)])]) == "#.. #.. ###"
}

test "diagonals mirror each other" {
  expect picture(Pen {}, [:line([(0, 4), (2, 0)]), :line([(4, 4), (2, 0)])])
    == "#...# #...# .#.#. .#.#. ..#.."
}

test "each setting of the serifs adds to the one before" {
  strokes: List<Stroke> = [
    :line([(0, 0), (0, 3), (2, 3)]),
    :spur((0, 3)),
    :foot((0, 0)),
    :beak((2, 3), -1),
  ]
  expect picture(Pen {}, strokes) == "### #.. #.. #.."
  expect picture(Pen { serifs: :spurs }, strokes) == "#### .#.. .#.. .#.."
  expect picture(Pen { serifs: :feet }, strokes) == "#### .#.. .#.. ###."
  expect picture(Pen { serifs: :slab }, strokes) == "#### .#.# .#.. ###."
}

test "a heavy ring stays open inside" {
  expect picture(Pen { nib_width: 2, nib_height: 2, corner: (2, 2) }, [:ring((0, 0), (5, 5))])
    == ".#####. ####### ##...## ##...## ##...## ####### .#####."
}

test "a middle bar can be thinner than the others" {
  strokes: List<Stroke> = [:ring((0, 0), (2, 5)), :line([(0, 3), (2, 3)])]
  expect picture(Pen { nib_height: 2, hairline_at: 3 }, strokes) == "### ### #.# ### #.# ### ###"
}

test "a thread stays thin, in the middle of a heavy ring" {
  expect picture(Pen { nib_width: 2 }, [:ring((0, 0), (5, 4)), :thread((2, 2), (3, 2))])
    == "####### ##...## ##.#.## ##...## #######"
}
