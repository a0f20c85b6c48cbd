test "the first ants are keen on the job of their ring, and on no other" {
  var world = World.new(1)
  for (age, keen_on) in [(5, Job.nursing), (16, :building), (26, :milling), (50, :foraging)] {
    world.add_founder(F32(age))
    habits = world.colony.workers[world.ants.size - 1].habits
    expect Job.all.filter(job => habits.threshold(job) == 27) == [keen_on]
  }
}
