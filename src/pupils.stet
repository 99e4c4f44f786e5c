// The class list.
import server/backend { Staff }
import ./access
import ./state { State }

pub data ListedPupil { key id: Text, name: Text }

export query list(staff: Staff, db: State) -> List<ListedPupil> {
  access.pupils(db, staff).map(((id, pupil)) => ListedPupil { id, name: pupil.name })
}
