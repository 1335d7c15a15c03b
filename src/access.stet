// Who may see and do what. Queries and mutations get a home's rows through a Viewer, and don't test
// the caller themselves.
import calls
import server/backend { User }
import server/private_rows { Reader }
import ./state { State }

// Someone who belongs to a home. Only this module can make one.
pub check Viewer { reader: Reader, pub readonly id: Text }

pub fn viewer(db: State, user: User, home_id: Str) -> Viewer {
  claim if succeeds { result.reader.owner == home_id and user.id == home_id }

  if user.id != home_id or not db.setups.has(home_id) { fail no_such_home() }
  Viewer { reader: private_rows.read_as(home_id), id: user.id }
}

// A stranger gets the same answer whether or not the home exists.
fn no_such_home() -> calls.CallError {
  calls.not_found("There's no such home, or you aren't one of its helpers.")
}

pub fn Viewer.home_id(self) -> Str { @reader.owner }

pub fn Viewer.is_parent(self) -> Bool { @id == @reader.owner }
