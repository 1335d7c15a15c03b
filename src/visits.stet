// Signing off at the end of a visit, and saying when the next one is.
import calls { Edit, Seen }
import server/backend { Tx, User }
import ../share/entries { Note }
import ./access
import ./events { Handover, Standing }
import ./history
import ./state { State }

pub data Departure { who: Text, at: Moment, handover: Handover }

export query last_departure(user: User, db: State, home_id: Text) -> Departure? {
  viewer = access.viewer(db, user, home_id)
  entries = history.entries(db, viewer)
  ((_, _, author_id), entry) = try entries.first_where(((_, it)) => it.event is :left(_))
  :left(handover) = entry.event else return none
  Departure { who: db.name_of(author_id), at: entry.at, handover }
}

// A helper may have to go before the home is ready. But they never sign off on a verdict or
// warnings that have changed since they read it.
export mutation leave(
  edit db: State,
  edit tx: Tx,
  home_id: Text,
  seen: Seen<Standing>,
  note: Note,
) {
  // The verdict and warnings that they read are the true ones. `State.rules` says the same of
  // what's saved.
  claim if succeeds { seen.value.is_true_of((old db).saved_home(home_id)) }

  writer = access.writer(db, tx, home_id)
  if writer.is_parent() {
    fail calls.invalid("Only a helper can sign off from a visit.")
  }

  standing = Standing(writer.household(db))
  what: Str = if seen.value.warnings == standing.warnings {
    "What's needed"
  } else {
    "What needs putting away"
  }

  seen.check_unchanged(
    standing,
    message: "{what} has changed since you looked. Please check again before you go.",
  )
  writer.note(edit db, edit tx, :left(Handover { standing, note }))
}

pub data NextVisit { at: Moment? }

const furthest_ahead = 24h * 366

export query next(user: User, db: State, home_id: Text) -> NextVisit {
  NextVisit { at: access.viewer(db, user, home_id).next_visit(db) }
}

export mutation set_next(
  edit db: State,
  edit tx: Tx,
  home_id: Text,
  change: Edit<NextVisit>,
) -> NextVisit {
  writer = access.writer(db, tx, home_id)
  visit = change.over(NextVisit { at: writer.next_visit(db) })
  if visit.at is some(at) {
    if at < tx.now {
      fail calls.invalid("That time has already passed.", field: "at")
    }

    if at > tx.now + furthest_ahead { fail calls.invalid("That's over a year away.", field: "at") }
  }

  writer.save_next_visit(edit db, visit.at)
  visit
}
