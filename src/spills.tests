test "a search ends even if every bucket has spilled" {
  var spills = Spills.new(3, 3)
  for home in 0..3 {
    _ = spills.add(home, at => if at == home { none } else { u32(home) })
  }

  expect spills.counts == [1, 1, 1] and spills.nonzero == [0b111]
  expect spills.search(1, _ => none) is none
}
