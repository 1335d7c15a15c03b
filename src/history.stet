// Who moved what, and when.
import server/backend { User }
import ./access
import ./events { Event }
import ./state { State }

pub data Line { key id: Text, who: Text, at: Moment, event: Event }

// The newest is first.
export query list(user: User, db: State, home_id: Text) -> List<Line> {
  viewer = access.viewer(db, user, home_id)
  db.history.all().under(home_id).reversed().map(row => {
    ((_, id, author_id), entry) = (row.key(), viewer.open(row.value()))
    Line { id, who: db.name_of(author_id), at: entry.at, event: entry.event }
  })
}
