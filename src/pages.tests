import ./sheets { sample }
import ./skeleton { characters }

expect page(sample, 0, 7, 2).lines == ["glyphs", "1il 0o8"]
expect page(sample, 1, 4, 1).lines == ["hs"]
expect page(sample, 5, 100, 3).lines == [sample]
expect page("  ini   max ", 0, 8, 1).lines == ["ini max"]

test "the pages show every character, however small they are" {
  cells = each(1..30)
  line_count = each(1..4)
  var shown = ""
  for number in 0..sample.size {
    found = page(sample, number, cells, line_count).lines
    expect 1 <= found.size <= line_count and found.all(line => 1 <= line.size <= cells)
    shown.add(found.join(""))
  }

  expect characters.all(char => shown.contains("{char}"))
}
