// The class list. Each pupil has an account, which a sign-in slip opens.
import calls { Edit }
import fields
import server/backend { ShownOnce, Staff, Tx }
import server/members
import ../share/calendar
import ../share/calendar { Week }
import ../share/roles { Role }
import ./access
import ./classroom
import ./pupil_names
import ./pupil_names { PupilName }
import ./slips
import ./state { database, Pupil, State }

pub data ListedPupil { key id: Text, name: PupilName, username: Text, has_password: Bool }

pub ListedPupil is fields.Fields

export query list(staff: Staff) -> List<ListedPupil> {
  access.check_teacher(staff)
  access.pupils(database.state(), staff).filter_map(((id, pupil)) => {
    member = try database.members().get(id)
    ListedPupil { id, name: pupil.name, username: member.name, has_password: not member.invited }
  })
}

// Takes a name on each line, and adds all of them or none.
export mutation add(staff: Staff, edit db: State, edit tx: Tx, names: Text) {
  access.check_teacher(staff)
  _ = classroom.existing(db)
  if db.is_sample {
    fail calls.invalid("Clear the sample class before you add your own pupils.")
  }

  lines = names.lines().filter(line => not pupil_names.as_read(line).is_empty())
  if lines.is_empty() {
    fail calls.invalid("Enter at least one name.", field: "names")
  }

  first_week = calendar.school_week(db.today(tx.now))
  for line in lines {
    _ = enroll(edit db, edit tx, pupil_names.tidied(line), first_week)
  }
}

// Returns the new pupil's id.
pub fn enroll(edit db: State, edit tx: Tx, name: PupilName, first_week: Week) -> Text {
  check_name_is_free(db, name)
  username = pupil_names.free_username(tx, name)
  account = members.add_account(edit tx, username, members.no_password(), database)
  db.pupils.insert(account.id, Pupil { name, first_week })
  account.id
}

export mutation rename(
  staff: Staff,
  edit db: State,
  id: Text,
  change: Edit<PupilName>,
) -> PupilName {
  claim if (old db).is_sample { fails and identical(db, old db) }

  // It changes that pupil's name, and nothing else.
  claim if succeeds { db.differs_only_in_name(old db, id, result) }

  pupil = access.pupil_to_change(db, staff, id)
  if db.is_sample {
    fail calls.invalid(
      "The sample's pupils can't be renamed. Clear the sample class, then add your own."
    )
  }

  name = pupil_names.tidied(change.over(pupil.name))
  check_name_is_free(db, name, except: id)
  db.pupils.put(id, Pupil { ..pupil, name })
  name
}

export mutation remove(staff: Staff, edit db: State, edit tx: Tx, id: Text) {
  claim if succeeds { db.shows_the_same_draws(old db) }

  delete_pupil(edit db, edit tx, staff, id)
}

// Deletes a pupil, their account, marks and notes. Their name is kept only if a draw shows it.
pub fn delete_pupil(edit db: State, edit tx: Tx, staff: Staff, id: Str) {
  claim if succeeds {
    staff.role >= Role.teacher.rank and (old db).pupils.row(id) is not none
  }

  // No result changes, and no earlier name comes back.
  claim if succeeds { db.shows_the_same_draws(old db) }

  // Their notes go, and nobody else's.
  claim if succeeds {
    every key: (Text, Text) {
      if key.0 == id {
        db.notes.row(key) is none
      } else {
        identical(db.notes.row(key), (old db).notes.row(key))
      }
    }
  }

  pupil = access.pupil_to_change(db, staff, id)
  if is_in_a_draw(db, staff, id) { db.leavers.put(id, pupil.name) }
  members.remove_account(edit tx, id, members.as_staff(staff), database)
  db.pupils.remove(id)
  db.slip_makers.remove(id)
  _ = db.notes.remove_range(:under(id))
  for key in db.marks.all().keys() {
    if key.1 == id { db.marks.remove(key) }
  }
}

fn is_in_a_draw(db: State, staff: Staff, id: Str) -> Bool {
  db.draws.all().keys().any(week => {
    access.draw(db, staff, week) is some(draw) and draw.entries.any(entry => entry.id == id)
  })
}

// Returns the code for a new sign-in slip. Any earlier code stops working. So does their password,
// but only if `is_reset` says that the teacher knew that they had one.
export mutation new_slip(
  staff: Staff,
  edit db: State,
  edit tx: Tx,
  id: Text,
  is_reset: Bool,
) -> ShownOnce {
  claim if succeeds {
    staff.role >= Role.teacher.rank and (old db).pupils.row(id) is not none
  }

  pupil = access.pupil_to_change(db, staff, id)
  member = tx.members.get(id) else panic("every pupil has an account")
  if not member.invited {
    if not is_reset {
      fail calls.invalid("{pupil.name} has just chosen a password.").with_code("has_password")
    }

    members.set_password(edit tx, id, members.no_password(), members.as_staff(staff), database)
  }

  (_, code) = slips.make(staff, edit db, edit tx, member.name)
  code
}

fn check_name_is_free(db: State, name: Str, except: Str = "") {
  namesakes = db.pupils.all_with_key(it => it.name, pupil_names.as_read(name)).keys()
  if namesakes.any(id => id != except) {
    fail calls.invalid("Two pupils would be called {name}. Add an initial to tell them apart.")
  }
}
