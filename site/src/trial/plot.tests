import ./record { sample }

test "a curve has a point for each sample, and a long one keeps its dips" {
  expect points([]) == ""
    and points([sample(400), sample(300), sample(0)]) == "0,0.0 1,25.0 2,100.0"

  long = points(List.filled_by(100_000, k => sample(if k == 77_777 { 100 } else { 360 })))
  expect long.contains(" 77777,75.0 ") and long.split(' ').list().size <= most_columns * 2
  expect [400, 200, 199, 99].map(count => floor_for([sample(400), sample(count)]))
    == [50, 50, 25, 0]
}

test "the top of the plot is an order of 100%, and its foot is the floor" {
  plot = Plot { days: 5, floor: each(0, 25, 50) }
  expect plot.percent_down(1) == 0 and plot.percent_down(F64(plot.floor) / 100) == 100
  expect plot.percent_across(0) == 0 and plot.percent_across(20) == 100
}
