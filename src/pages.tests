import ./sheets { sample }
import ./skeleton { characters }

expect page(sample, 0, TextArea { cells: 7, line_count: 2 }).lines == ["glyphs", "1il 0o8"]
expect page(sample, 1, TextArea { cells: 4, line_count: 1 }).lines == ["hs"]
expect page(sample, 5, TextArea { cells: 100, line_count: 3 }).lines == [sample]
expect page("  ini   max ", 0, TextArea { cells: 8, line_count: 1 }).lines == ["ini max"]

test "the pages show every character, however small they are" {
  cells = each(1..30)
  line_count = each(1..4)
  var shown = ""
  for number in 0..sample.size {
    found = page(sample, number, TextArea { cells, line_count }).lines
    expect 1 <= found.size <= line_count and found.all(line => 1 <= line.size <= cells)
    shown.add(found.join(""))
  }

  expect characters.all(char => shown.contains("{char}"))
}
