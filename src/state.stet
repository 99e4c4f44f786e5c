// What the server saves, and the rules that every change has to follow.
import time
import tzdata
import unicode
import server/members
import server/saved_state
import server/store
import ../share/calendar { Week }
import ../share/roles { Role }

// A form shows the message that follows each `where`.
pub type PupilName = Text
  where not it.is_blank() and it.char_count() <= 40, "Enter a name of up to 40 characters."

pub type ClassName = Text
  where not it.is_blank() and it.char_count() <= 40, "Enter a name of up to 40 characters."

// `zone` is the school's time zone, which decides what day it is.
pub data Classroom { name: ClassName, zone: Text }

pub data Pupil { name: PupilName, first_week: Week }

// A winner is announced by name, so no two pupils may share one.
pub data PupilIndexes { name: store.Index<Text> }

pub PupilIndexes is store.Indexes<Text, Pupil> {
  fn add_keys(edit self, _id: Text, pupil: Pupil) { @name.add_unique(unicode.name_key(pupil.name)) }
}

pub type State {
  pub classroom: Classroom? = none,  // It's none until the teacher has set it up.
  // by account id
  pub pupils: store.Table<Text, Pupil, store.InMemory, PupilIndexes> = store.Table(),
}

pub fn State.today(self, now: Moment) -> time.Date {
  classroom = @classroom else return time.date(now)
  tzdata.load(classroom.zone)?.to_local(now).date else time.date(now)
}

pub State is store.Tables

pub const database = saved_state.Database<State>.new()

// Children have no email address, so everyone signs in with a username.
pub const store_options: saved_state.Options = saved_state.Options {
  members: members.Options {
    token_transport: :cookie,
    names: :words,
    top_role: Role.teacher.rank,  // so that a teacher who leaves can be removed by another
  },
}

pub State is saved_state.Stored {
  keeps_members = true
  keeps_jobs = true
  staff_role = Role.substitute.rank

  // This runs after every change, and nothing is saved if a rule is broken.
  fn rules(before: State, after: State, edit tx: saved_state.Tx) {
    State { classroom, pupils } = after
    is_teacher = tx.role >= Role.teacher.rank

    same_class =
      classroom == before.classroom and pupils.all_changes(before.pupils, (_, _, _) => false)
    tx.guard_rule("only a teacher changes the class", is_teacher or same_class)
  }
}
