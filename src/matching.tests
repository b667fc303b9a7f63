fn february(day: Int) -> Date { Date.of(2027, 2, day) else panic("February has that day") }

fn line_of(grams: Grams) -> Line {
  Line {
    material: :pet,
    area_id: 1,
    first_day: february(10),
    last_day: february(20),
    grams,
    filled_grams: 0,
  }
}

fn bale_of(purchased_grams: Grams, accepted_grams: Grams?) -> Bale {
  Bale {
    material: :pet,
    area_id: 1,
    first_day: february(10),
    last_day: february(20),
    purchased_grams,
    accepted_grams,
    certified_grams: 0,
    retired_grams: 0,
  }
}

test "a bale gives the smaller of its two weights, less what's already certified" {
  expect fill(line_of(1000), [bale_of(100, 80), bale_of(100, 120)]) == [80, 100]
  expect fill(line_of(1000), [Bale { ..bale_of(100, 80), certified_grams: 30 }]) == [50]
  expect fill(line_of(1000), [bale_of(100, none), bale_of(100, 0)]) == [0, 0]
}

test "a bale doesn't give its retired weight, which may be more than its receipt is for" {
  bale = Bale { ..bale_of(100, 80), retired_grams: 50 }
  expect fill(line_of(1000), [bale, Bale { ..bale, certified_grams: 10 }]) == [30, 20]
  expect fill(line_of(1000), [Bale { ..bale, accepted_grams: 120 }]) == [50]
  expect fill(line_of(1000), [Bale { ..bale, accepted_grams: 40 }, bale]) == [0, 30]
}

test "a line uses up the bales in order, and stops when it's full" {
  bales = [bale_of(60, 60), bale_of(60, 60), bale_of(60, 60)]
  expect fill(line_of(100), bales) == [60, 40, 0]
  expect fill(Line { ..line_of(100), filled_grams: 90 }, bales) == [10, 0, 0]
  expect fill(line_of(100), []).is_empty()
}

test "a bale that misses any one condition gives nothing" {
  bale = bale_of(60, 60)
  misfit = each(
    Bale { ..bale, material: :hdpe },
    Bale { ..bale, area_id: 2 },
    Bale { ..bale, first_day: february(9) },
    Bale { ..bale, last_day: february(21) },
  )

  expect fill(line_of(100), [misfit, bale]) == [0, 60]
}

fn planned(lines: [Line], bales: [Bale], limit: Size) -> List<(Int, Int, Int)> {
  plan(lines, bales, limit).map(one => (Int(one.line), Int(one.bale), Int(one.grams)))
}

test "each line of a run takes from what the earlier ones left, up to the run's limit" {
  lines = [line_of(100), Line { ..line_of(100), material: :pp }, line_of(100)]
  bales = [bale_of(60, 60), bale_of(90, 70), bale_of(60, none)]
  expect planned(lines, bales, 9) == [(0, 0, 60), (0, 1, 40), (2, 1, 30)]
  expect planned(lines, bales, 2) == [(0, 0, 60), (0, 1, 40)]
  expect planned(lines, [], 9).is_empty() and planned([], bales, 9).is_empty()
}
