// Each account has one role, which is saved as its rank. An export that takes `Staff` refuses
// pupils.

// The gap is for roles that are added later, since a saved rank can't change its meaning.
pub table Role | rank: Int | title: Str {
  pupil        | 0         | "Pupil"
  substitute   | 1         | "Substitute"
  teacher      | 5         | "Teacher"
}

pub fn with_rank(rank: Int) -> Role {
  Role.all.filter(role => role.rank <= rank).max_by(role => role.rank) else :pupil
}
