// What the saved rows mean, for claims to use. These read the tables directly and share no helper
// with the code, so that a slip there can't change a claim too.
part of state

pub spec fn State.saved_draw(self, week: Week) -> Draw? {
  row = try @draws.row(week)
  row.read(private_rows.read_as(staff_room))
}
