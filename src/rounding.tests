import ./scenes/exact_model as plain { amount }

test "each position goes to the nearest barrel, and a half away from zero" {
  expect to_whole_barrels([1.20, -0.72, -0.48]) == [1, -1, 0]
  expect to_whole_barrels([0.49, -0.49]) == [0, 0]
  expect to_whole_barrels([0.50, -0.50]) == [1, -1]
  expect to_whole_barrels([-2.50, 0, 2.50]) == [-3, 0, 3]
  expect to_whole_barrels([]).is_empty()
}

test "if the nearest barrels don't add up to zero, whoever is closest to a half goes the other way" {
  expect to_whole_barrels([0.70, -0.30, -0.40]) == [1, 0, -1]
  expect to_whole_barrels([-0.70, 0.30, 0.40]) == [-1, 0, 1]
  expect to_whole_barrels([-0.30, -0.20, 0.50]) == [0, 0, 0]
}

test "a tie moves the partner registered first, and nobody is moved twice or from a whole number" {
  expect to_whole_barrels([0.80, -0.40, -0.40]) == [1, -1, 0]
  expect to_whole_barrels([0, -2, 0.50, 0.50, 0.50, 0.50]) == [0, -2, 0, 0, 1, 1]
  expect to_whole_barrels([0, 2, -0.50, -0.50, -0.50, -0.50]) == [0, 2, 0, 0, -1, -1]
}

// Tenths of a barrel make halves and ties common.
type Tenths = Int where -30 <= it <= 30

test "any number of partners are rounded as the model rounds them" (others: List<Tenths>) {
  var exact = others.map(tenths => tenths * 10)
  exact.push(-exact.sum())
  expect to_whole_barrels(exact.map(ahead => amount(ahead)))
    == plain.in_whole_barrels(exact).map(ahead => amount(ahead))
}
