test "a bonus is rounded down to a whole kobo" {
  expect total(80_000, 1500) == 120_000
  expect total(1999, 1) == 1
  expect total(1_000_000_000_000, 1_000_000) == 1_000_000_000_000_000
}

test "a spare kobo goes to whoever lost most by rounding, or to the first on a tie" {
  expect shares(120_000, [60_000, 40_000]) == [72_000, 48_000]
  expect shares(100, [1, 2]) == [33, 67]
  expect shares(100, [5, 5, 5]) == [34, 33, 33]
  expect shares(0, [5, 5]) == [0, 0]
}

test "the largest bonus is shared without overflow" {
  expect shares(1_000_000_000_000_000, [750_000_000_000, 250_000_000_000])
    == [750_000_000_000_000, 250_000_000_000_000]
}
