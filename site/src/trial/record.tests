import ../life/tally { tally_of }
import ../life/world { World }

pub fn sample(in_place: Size, young_again: Size = 0, crews: [Int; 4] = [100; 4]) -> Sample {
  Sample {
    rings: Rings { tally: Frozen.of(tally_of(crews)), occupied: 400, in_place },
    young_again,
  }
}

// The result once the sample numbered `latest` has been taken.
fn result_at(latest: Int, is_broken: fn(Int) -> Bool) -> Text {
  outcome(List.filled_by(latest + 1, k => sample(if is_broken(k) { 299 } else { 300 }))).in_words()
}

test "a nest has healed after eight whole samples, in the time from first broken to last" {
  for latest in 0..30 {
    expect result_at(latest, k => k is 2..=9 | 13) == match latest {
      0 | 1 => "Never broke"
      2..=20 => "Not healed yet"
      else => "Healed in 3 days"
    }

    expect result_at(latest, k => k is 2..=9) == match latest {
      0 | 1 => "Never broke"
      2..=16 => "Not healed yet"
      else => "Healed in 2 days"
    }
  }
}

test "a nest that was broken at the start can heal, and one that has healed can break again" {
  expect result_at(0, _ => true) == "Not healed yet"
  expect result_at(8, k => k == 0) == "Healed in 0.25 days"
  expect result_at(30, k => k is 0 | 30) == "Not healed yet"
  expect result_at(38, k => k is 0 | 30) == "Healed in 7.75 days"
}

test "the time to heal is given exactly" {
  expect [4, 6, 4001].map(samples => Outcome.healed(samples).in_words())
    == ["Healed in 1 day", "Healed in 1.5 days", "Healed in 1000.25 days"]
}

test "a result names just the jobs that are short in its latest sample, in the legend's order" {
  cases: List<([Int; 4], Text?)> = [
    ([30, 29, 0, 29], "Too few builders, millers and foragers"),
    ([0, 1, 2, 3], "Too few nurses, builders, millers and foragers"),
    ([29, 30, 30, 5], "Too few nurses and foragers"),
    ([30, 30, 29, 30], "Too few millers"),
    ([30, 30, 30, 30], none),
  ]

  for (crews, words) in cases {
    expect shortage([sample(0, crews: [0; 4]), sample(296, crews: crews)]) == words
  }
}

test "the most who were young again may be in any sample" {
  expect most_young_again([sample(0, young_again: 3), sample(0, young_again: 90), sample(0)]) == 90
}

test "both nests are sampled at the start and four times a day, at any frame rate" {
  (frames_a_second, ants) = (each(1, 4, 16, 64), World.new(1).ants)
  var record = Record(ants)
  for frame in 1..=frames_a_second * 60 {
    record.keep_up(1 / F32(frames_a_second), ants[..10], ants[..0])
    expect record.nest.size == frame * 4 / (frames_a_second * 6) + 1
  }

  expect record.nest[0] == Sample.of(ants) and record.twin[0] == Sample.of(ants)
  expect record.nest[40] == Sample.of(ants[..10]) and record.twin[40] == Sample.of([])
}

test "a drag makes one mark for its tool, whatever else is done meanwhile" {
  var record = Record([])
  record.mark_dab(:scoop)
  record.keep_up(3, [], [])
  record.mark(:flipped(:drift, false))
  record.mark_dab(:scoop)
  record.mark_dab(:spill)
  record.begin_drag()
  record.mark_dab(:spill)
  expect record.marks.map(mark => mark.day) == [0, 0.5, 0.5, 0.5]
  expect record.marks.map(mark => mark.act)
    == [:used(:scoop), :flipped(:drift, false), :used(:spill), :used(:spill)]
}
