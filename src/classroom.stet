// The class's name and time zone.
import calls { Edit }
import tzdata
import server/backend { Staff, User }
import ./access
import ./state { Classroom, State }

pub type ClassName = state.ClassName
pub data Settings { name: ClassName, zone: Text? }

// It's none until the teacher has set the class up.
export query settings(_user: User, db: State) -> Settings? { db.classroom.map(shown) }

export query zones(_staff: Staff) -> List<Text> { tzdata.names() }

export mutation set_up(staff: Staff, edit db: State, settings: Settings) {
  access.check_teacher(staff)
  if db.classroom is not none { fail calls.invalid("The class has already been set up.") }
  db.classroom = checked(settings)
}

export mutation update(staff: Staff, edit db: State, change: Edit<Settings>) -> Settings {
  access.check_teacher(staff)
  saved = checked(change.over(shown(existing(db))))
  db.classroom = saved
  shown(saved)
}

pub fn existing(db: State) -> Classroom {
  db.classroom else fail calls.invalid("Set up the class first.")
}

fn shown(classroom: Classroom) -> Settings {
  Settings { name: classroom.name, zone: classroom.zone }
}

fn checked(settings: Settings) -> Classroom {
  zone = settings.zone else ""
  if tzdata.load(zone) is none {
    fail calls.invalid("Choose a time zone from the list.", field: "zone")
  }

  Classroom { name: settings.name, zone }
}
