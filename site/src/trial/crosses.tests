import ./record { sample }

test "with 30 in each job, an order of 74% is crossed and one of 75% isn't" {
  samples = [296, 300].map(in_place => sample(in_place, crews: [30; 4]))
  expect crosses(samples, 20) == [0] and crosses([], 20).is_empty()
}

test "one broken sample in 2,400 days has its cross, even where the order doesn't dip" {
  at = each(0, 4321, 9600)
  samples = List.filled_by(9601, k => sample(360, crews: [if k == at { 29 } else { 30 }; 4]))
  expect crosses(samples, 9620) == [at]
}

test "a long break has a cross at each hundredth of the chart, and at a dip between them" {
  samples = List.filled_by(10_000, k => sample(if k == 150 { 200 } else { 360 }, crews: [0; 4]))
  expect crosses(samples, 10_000) == (List.filled_by(100, k => k * 100) + [150]).sorted()
}
