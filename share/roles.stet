// Each account has one role, which is saved as its rank. A role may do all that those below it may.
// The gap in the ranks is for roles that are added later, since a saved rank can't change its
// meaning.
pub table Role | rank: Int | title: Str {
  candidate    | 0         | "Candidate"
  scrutineer   | 1         | "Scrutineer"
  officer      | 5         | "Returning officer"
}

pub fn with_rank(rank: Int) -> Role {
  if rank >= Role.officer.rank { return :officer }
  if rank >= Role.scrutineer.rank { :scrutineer } else { :candidate }
}
