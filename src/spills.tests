test "a search ends even if every bucket has spilled" {
  expect Spills { counts: [1, 1, 1], nonzero: [0b111] }.search(1, _ => none) is none
}
