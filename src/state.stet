// What the server saves, and the rules that every change has to follow.
import server/members
import server/saved_state
import server/store
import ../share/roles { Role }

// A form shows the message that follows each `where`.
pub type PupilName = Text
  where not it.is_blank() and it.char_count() <= 40, "Enter a name of up to 40 characters."

pub data Pupil { name: PupilName }

pub type State {
  pub pupils: store.Table<Text, Pupil> = store.Table(),  // by account id
}

pub State is store.Tables

pub const database = saved_state.Database<State>.new()

// Children have no email address, so everyone signs in with a username.
pub const store_options: saved_state.Options = saved_state.Options {
  members: members.Options {
    token_transport: :cookie,
    names: :words,
    top_role: Role.teacher.rank,  // so that a teacher who leaves can be removed by another
  },
}

pub State is saved_state.Stored {
  keeps_members = true
  keeps_jobs = true
  staff_role = Role.substitute.rank

  // This runs after every change, and nothing is saved if a rule is broken.
  fn rules(before: State, after: State, edit tx: saved_state.Tx) {
    State { pupils } = after
    is_teacher = tx.role >= Role.teacher.rank

    same_pupils = pupils.all_changes(before.pupils, (_, _, _) => false)
    tx.guard_rule("only a teacher changes the class list", is_teacher or same_pupils)
  }
}
