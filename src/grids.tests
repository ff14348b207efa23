import system { FakeDisk }
import tasks
import ./genome { plain }
import ./helpers { kept_from }

with Fs, Disk, FileInfo, FileControl = FakeDisk.new()

test "the file has a header, and then each character's name and pixels" {
  font = Alphabet.grow(plain)
  sections = text(font).split_text("\n\n").list()
  expect sections.size == 37
  expect sections[0].starts_with("cell: 10 x 16\nbaseline: under row 13\nheight: medium\n")
  for i, char in "abcdefghijklmnopqrstuvwxyz0123456789".char_list() {
    lines = sections[i + 1].lines()
    drawn = font.glyph(char) else panic("{char} is missing")
    expect lines.size == 17 and lines[0] == "{char}"
    for row, line in lines[1..] {
      expect line.size == 10
      for column, pixel in line.bytes { expect (pixel == '#') == drawn.has_ink(column, row) }
    }
  }
}

test "the header lists the cell, and this alphabet's setting of every trait" {
  font = Alphabet.grow(plain.changed(:height, 2).changed(:serifs, 1).changed(:forms, 2))
  expect header(font).lines() == [
    "cell: 10 x 16",
    "baseline: under row 13",
    "height: tall",
    "round: soft",
    "weight: light",
    "serifs: spurs",
    "width: normal",
    "bars: thin",
    "reach: medium",
    "slant: upright",
    "forms: script",
  ]
}

test "kept characters are listed after the forms, in the grids' order" {
  font = Alphabet.grow(plain)
  expect text(Alphabet.grow(plain, kept_from(font, "0lg")))
    == text(font).replace("forms: book\n", "forms: book\nkept: gl0\n")
}

test "two saves at once, on a disk that may fail, each keep their own file and spoil no other" {
  Fs.files["alphabet-1.txt"] = copy "mine".bytes
  fonts = [Alphabet.grow(plain), Alphabet.grow(plain.changed(:weight, 1))]
  names = simulate(() => tasks.map(fonts, font => some(save(font)) catch _ { none }))

  expect Fs.files["alphabet-1.txt"] == "mine"
  for i, font in fonts {
    if names[i] is some(name) { expect Fs.files[name] == text(font).bytes }
  }
}
