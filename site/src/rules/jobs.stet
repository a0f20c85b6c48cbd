// The four jobs, in the order of their rings, and how strongly a backlog of each is felt.

// `reach` is the distance at which a need is felt at half its strength. Hungry brood are felt a
// long way off, which is what lets them call a forager home.
pub table Job | workers: Str | reach: Int {
  nursing     | "Nurses"     | 60
  building    | "Builders"   | 8
  milling     | "Millers"    | 7
  foraging    | "Foragers"   | 13
}

// How much need one waiting unit of work makes, for an ant that stands on it.
pub const need_per_unit = 10

// Far more than any distance in the world, and small enough to square.
pub type Paces = Int where 0 <= it <= 10_000

// The need that an ant feels from `waiting` units of work that are `distance` away.
pub fn need(job: Job, waiting: u32, distance: Paces) -> Int {
  claim 0 <= result <= waiting * need_per_unit
  claim if distance == 0 { result == waiting * need_per_unit }

  spread = job.reach * job.reach
  Int(waiting) * need_per_unit * spread / (spread + distance * distance)
}

// More work, or nearer work, is never felt less.
pub proof fn need_is_ordered(job: Job, less: u32, more: u32, near: Paces, far: Paces) {
  claim if less <= more { need(job, less, near) <= need(job, more, near) }
  claim if near <= far { need(job, more, far) <= need(job, more, near) }
}

test need {
  :nursing, 0, 0    => 0
  :nursing, 8, 0    => 80
  :nursing, 8, 60   => 40
  :building, 8, 8   => 40
  :building, 8, 24  => 8
  :foraging, 8, 900 => 0
}
