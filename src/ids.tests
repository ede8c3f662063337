test "neither the order of an upload's ids nor a gap between them follows its records" {
  ids = draw(1_000)
  steps = List.filled_by(999, at => ids[at + 1] - ids[at])
  expect 400 < steps.count(step => step > 0) < 600 and steps.count(step => step == 1) < 10
}

test "a small upload's ids are spread as widely as a large one's" {
  places = List.filled_by(100, _ => draw(1)[0] % block_size)
  expect places.any(place => place < 100) and places.any(place => place > 900)
}

test "each upload has a block of its own" {
  expect Set.of(List.filled_by(100, _ => draw(1)[0] / block_size)).size == 100
}
