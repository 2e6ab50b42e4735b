test "half of the ticks isn't most of them, and no ticks match nothing" {
  expect is_alike(1, 1, :most) and is_alike(2, 3, :most) and is_alike(3, 4, :most)
  expect not is_alike(1, 2, :most) and not is_alike(2, 4, :most)
  expect not is_alike(0, each(0, 1), each(Likeness.all))
}
