import ./tools { Tool }

test "each kind of act has its own icon" {
  acts = Tool.all.map(tool => Act.used(tool))
    + [:put_back, :flipped(:practice, false), :flipped(:drift, false)]
  for act in acts {
    expect acts.count(other => icon_of(other) == icon_of(act)) == 1
  }
}
