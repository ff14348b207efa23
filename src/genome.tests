expect Trait.all.size == trait_count

expect Trait.all.map(which => plain.label(which)).join(" ")
  == "medium soft light none normal thin medium upright book"

test "distance adds up the notches, in either direction" {
  other = plain.changed(:height, 0).changed(:serifs, 3)
  expect plain.distance(other) == 4 and other.distance(plain) == 4
}

test "with no locks, each combination is a variation once" {
  found = plain.variations(Locks {})
  expect found.size == 31_104 and Set.of(found).size == 31_104
}

test "variations leave a locked trait alone" {
  which = each(Trait.all)
  found = plain.variations(Locks {}.changed(which, true))
  expect found.size * which.labels.size == 31_104
  expect found.all(genome => genome.get(which) == plain.get(which))
}
