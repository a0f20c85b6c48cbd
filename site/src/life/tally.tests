// This many ants are in each job, and none is idle.
pub fn tally_of(crews: [Int; 4]) -> Tally { Tally { by_job: crews } }
