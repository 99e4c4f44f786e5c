// The rules that every change has to follow, whichever mutation makes it. Nothing is saved if one
// is broken. Those with a `proved require` are also proved of every mutation.
part of state

pub State is saved_state.Stored {
  keeps_members = true
  keeps_jobs = true
  staff_role = Role.substitute.rank

  fn rules(before: State, after: State, edit tx: saved_state.Tx) {
    State { classroom, is_sample, pupils, marks, closed_days, draws, slip_makers, leavers, notes } =
      after
    is_staff = tx.role >= Role.substitute.rank
    is_teacher = tx.role >= Role.teacher.rank

    // ## Who may change what

    same_class = classroom == before.classroom
      and is_sample == before.is_sample
      and pupils.all_changes(before.pupils, (_, _, _) => false)
      and slip_makers.all_changes(before.slip_makers, (_, _, _) => false)
      and leavers.all_changes(before.leavers, (_, _, _) => false)
    kept_class = tx.keeps_rule("only a teacher changes the class", is_teacher or same_class)
    proved require kept_class

    same_register = marks.all_changes(before.marks, (_, _, _) => false)
      and closed_days.all_changes(before.closed_days, (_, _, _) => false)
      and draws.all_changes(before.draws, (_, _, _) => false)
    kept_register = tx.keeps_rule("only staff take the register or draw", is_staff or same_register)
    proved require kept_register

    same_notes = notes.all_changes(before.notes, (_, _, _) => false)
    kept_notes = tx.keeps_rule("only a teacher changes the notes", is_teacher or same_notes)
    proved require kept_notes

    // ## Pupils

    names_differ = pupils.all_new_values(
      before.pupils,
      pupil => as_read(pupil.name),
      name => pupils.count_by(it => it.name, name) == 1,
    )

    tx.guard_rule("a pupil isn't given a name that reads as a classmate's", names_differ)

    stays_made_up = not before.is_sample
      or pupils.all_changes(before.pupils, (_, old_row, new_row) => {
        old_row is none or new_row is none or old_row?.name == new_row?.name
      })

    kept_sample = tx.keeps_rule("a sample pupil's name never changes", stays_made_up)
    proved require kept_sample

    // ## Marks and notes

    well_filed =
      marks.all_changes(before.marks, ((_, id), _, row) => row is none or row?.owner == id)
    kept_private = tx.keeps_rule("marks are private to their own pupil", well_filed)
    proved require kept_private

    for_staff =
      notes.all_changes(before.notes, (_, _, row) => row is none or row?.owner == staff_room)
    kept_for_staff = tx.keeps_rule("notes are private to the staff", for_staff)
    proved require kept_for_staff

    // The remaining rules read marks and notes as their owners, so they depend on those two.
    if not well_filed or not for_staff { return }

    none_early = marks.all_changes(before.marks, ((week, id), old_row, new_row) => {
      reader = private_rows.read_as(id)
      not marks_ahead(week, opened(old_row, reader), opened(new_row, reader), after.today(tx.now))
    })

    kept_days = tx.keeps_rule("nobody is marked present or absent ahead of the day", none_early)
    proved require kept_days

    // ## Draws

    is_clearing_sample = before.is_sample and not is_sample
    draws_stand = draws.all_changes(before.draws, (_, old_row, new_row) => {
      old_row is none or (new_row is none and is_clearing_sample)
    })

    kept_draws =
      tx.keeps_rule("a draw is never changed, and only the sample's are removed", draws_stand)
    proved require kept_draws

    leavers_stand = leavers.all_changes(before.leavers, (id, _, name) => {
      if name is none { is_clearing_sample } else { name == before.pupils.get(id)?.name }
    })

    kept_leavers = tx.keeps_rule("a leaver keeps the name that they left with", leavers_stand)
    proved require kept_leavers

    stays_real = before.is_sample or not is_sample or before.is_empty()
    kept_real = tx.keeps_rule("a real class never becomes the sample", stays_real)
    proved require kept_real

    on_time = draws.all_changes(before.draws, (week, _, row) => {
      row is none or calendar.has_come(week, :friday, after.today(tx.now))
    })

    kept_fridays = tx.keeps_rule("a week isn't drawn before its Friday", on_time)
    proved require kept_fridays

    from_register = draws.all_changes(before.draws, (week, _, row) => {
      if row is none { return true }
      draw = after.draw(week, private_rows.read_as(staff_room)) else return false
      register = after.sheet(week, id => private_rows.read_as(id))
      not register.school_days().is_empty()
        and register.unfinished_days().is_empty()
        and draw.entries == hat.entries(register)
    })

    tx.guard_rule("a draw's tickets come from that week's finished register", from_register)
  }
}

fn marks_ahead(week: Week, old_marks: Marks, new_marks: Marks, today: time.Date) -> Bool {
  Day.all.any(day => {
    mark = new_marks[Int(day)]
    mark != old_marks[Int(day)]
      and mark is :present | :absent
      and not calendar.has_come(week, day, today)
  })
}
