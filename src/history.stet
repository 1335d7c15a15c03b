// Who moved what, and when.
import server/backend { User }
import ./access { Viewer }
import ./events { Entry, Event }
import ./state { State }

pub data Line { key id: Text, who: Text, at: Moment, event: Event }

export query list(user: User, db: State, home_id: Text) -> List<Line> {
  entries(db, access.viewer(db, user, home_id)).map((((_, id, author_id), entry)) => {
    Line { id, who: db.name_of(author_id), at: entry.at, event: entry.event }
  })
}

// Each entry with its key, which is its home, its id and its author. The newest is first.
pub fn entries(db: State, viewer: Viewer) -> List<((Text, Text, Text), Entry)> {
  claim every item in result {
    item.0.0 == viewer.home_id() and db.history.row(item.0) is not none
  }

  rows = db.history.all().under(Text(viewer.home_id())).reversed().to_list()
  rows.map(((key, row)) => (key, viewer.open(row)))
}
