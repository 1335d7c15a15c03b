// Who moved what, and when.
import server/backend { User }
import ./access { Viewer }
import ./events { Event }
import ./state { State }

pub data Line { key id: Text, who: Text, at: Moment, event: Event }

export query list(user: User, db: State, home_id: Text) -> List<Line> {
  lines(db, access.viewer(db, user, home_id))
}

// The newest is first.
pub fn lines(db: State, viewer: Viewer) -> List<Line> {
  db.history.all().under(Text(viewer.home_id())).reversed().map(row => {
    ((_, id, author_id), entry) = (row.key(), viewer.open(row.value()))
    Line { id, who: db.name_of(author_id), at: entry.at, event: entry.event }
  })
}
