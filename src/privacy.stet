// Proves who can learn what from the queries. Nothing calls this code. Each proof changes a secret,
// and shows that the reply stays the same, down to the words of a refusal. None of them calls
// access.stet, or a mistake there would change the rule along with the code.
import calls { CallError }
import error
import server/backend { User }
import ../share/entries { Name }
import ./account
import ./checklist { PutAway }
import ./helpers { Circle }
import ./history { Line }
import ./homes { Home, MyHomes }
import ./moves { Move }
import ./places { ListedPlace }
import ./routines { ListedRoutine }
import ./state { Person, State }
import ./things { ListedThing }
import ./today { Today }
import ./visits { Departure, NextVisit }

// Every query. Add a case for each new one.
pub type Query =
  | my_name
  | my_address
  | my_homes
  | home
  | helpers
  | history
  | places
  | things
  | routines
  | today
  | put_away(List<Move>)
  | last_departure
  | next_visit

// The queries about oneself ignore `home_id`.
pub data Request { query: Query, home_id: Text }

type Reply =
  | text(Text)
  | my_homes(MyHomes)
  | home(Home)
  | helpers(Circle)
  | history(List<Line>)
  | places(List<ListedPlace>)
  | things(List<ListedThing>)
  | routines(List<ListedRoutine>)
  | today(Today)
  | put_away(List<PutAway>)
  | last_departure(Departure?)
  | next_visit(NextVisit)
  | refused(CallError)
  | failed(error.Error)

fn reply_to(user: User, db: State, request: Request) -> Reply {
  ask(user, db, request.query, request.home_id) catch failure {
    match failure {
      CallError(e) => :refused(e)
      error.Error(e) => :failed(e)
    }
  }
}

fn ask(user: User, db: State, query: Query, home_id: Text) -> Reply {
  match query {
    :my_name => :text(account.my_name(user, db))
    :my_address => :text(account.my_address(user, db))
    :my_homes => :my_homes(homes.mine(user, db))
    :home => :home(homes.one(user, db, home_id))
    :helpers => :helpers(helpers.list(user, db, home_id))
    :history => :history(history.list(user, db, home_id))
    :places => :places(places.list(user, db, home_id))
    :things => :things(things.list(user, db, home_id))
    :routines => :routines(routines.list(user, db, home_id))
    :today => :today(today.summary(user, db, home_id))
    :put_away(shown) => :put_away(checklist.put_away_keeping(user, db, home_id, shown))
    :last_departure => :last_departure(visits.last_departure(user, db, home_id))
    :next_visit => :next_visit(visits.next(user, db, home_id))
  }
}

// Someone who asks about a home that they don't belong to is refused in the same way whatever is
// saved, and whether or not that home exists.
pub fn outsiders_are_refused(
  db: State,
  other_db: State,
  user: User,
  request: Request,
) -> ProofOnly<Bool> fails nothing {
  claim result

  if request.query is :my_name | :my_address | :my_homes { return proof_only(true) }
  (reply, other) = (reply_to(user, db, request), reply_to(user, other_db, request))
  proof_only(
    db.admits(user.id, request.home_id)
      or other_db.admits(user.id, request.home_id)
      or (reply is :refused(_) and identical(reply, other))
  )
}

// Nor does any other query tell them whether that home exists, or what's in it.
pub fn other_homes_are_hidden(
  edit db: State,
  user: User,
  request: Request,
  home_id: Text,
) -> ProofOnly<Bool> fails nothing {
  claim result

  if user.id == home_id or db.helpers.has((home_id, user.id)) { return proof_only(true) }
  before = reply_to(user, db, request)
  db.setups.remove(home_id)
  db.locations.remove(home_id)
  db.next_visits.remove(home_id)
  after = reply_to(user, db, request)
  prove identical(before, after) by { cases request.query }
  proof_only(identical(before, after))
}

// An address is only shown to its owner, to a parent whom they help, and to those they've invited.
pub fn addresses_are_hidden(
  edit db: State,
  user: User,
  request: Request,
  id: Text,
  address: Text,
) -> ProofOnly<Bool> fails nothing {
  claim result

  person = db.person(id) else return proof_only(true)
  if user.id == id or db.helpers.has((user.id, id)) or has_invited(db, id, user) {
    return proof_only(true)
  }

  before = reply_to(user, db, request)
  db.replace_person(id, Person { ..person, address })
  after = reply_to(user, db, request)
  prove identical(before, after) by { cases request.query }
  proof_only(identical(before, after))
}

// A name is only shown to its owner, to those they've invited, and in a home that they belong to or
// are in the history of.
pub fn names_are_hidden(
  edit db: State,
  user: User,
  request: Request,
  id: Text,
  name: Name,
) -> ProofOnly<Bool> fails nothing {
  claim result

  person = db.person(id) else return proof_only(true)
  if user.id == id or has_invited(db, id, user) { return proof_only(true) }
  spec has_met = (any home_id: Text { db.admits(user.id, home_id) and db.admits(id, home_id) })
    or (any key: (Text, Text, Text) {
      db.history.row(key) is not none and key.2 == id and db.admits(user.id, key.0)
    })

  before = reply_to(user, db, request)
  db.replace_person(id, Person { ..person, name })
  after = reply_to(user, db, request)

  // These are too long to prove all at once.
  prove if request.query is :my_homes { has_met or identical(before, after) }
  prove if request.query is :helpers { has_met or identical(before, after) }
  prove if request.query is :history { has_met or identical(before, after) }
  prove if request.query is :last_departure { has_met or identical(before, after) }
  prove has_met or identical(before, after) by { cases request.query }
  proof_only(has_met or identical(before, after))
}

// A home's list has just its own helpers, and has its invitations only for the parent.
pub fn helpers_are_listed_exactly(db: State, user: User, home_id: Text) -> ProofOnly<Bool>
    fails nothing {
  claim result

  circle = helpers.list(user, db, home_id) catch _ {
    return proof_only(not db.admits(user.id, home_id))
  }

  proof_only(
    (every id: Text {
      circle.helpers.any(it => it.id == id) == (db.helpers.row((home_id, id)) is not none)
    })
      and (every address: Text {
        circle.invited.has(address)
          == (user.id == home_id and db.invitations.row((home_id, address)) is not none)
      })
  )
}

// No other query about a home says who else helps in any home, or who has been invited.
pub fn helpers_are_hidden_elsewhere(
  edit db: State,
  user: User,
  request: Request,
  key: (Text, Text),
) -> ProofOnly<Bool> fails nothing {
  claim result

  if request.query is :helpers | :my_homes { return proof_only(true) }
  before = reply_to(user, db, request)
  if key.1 != user.id { db.helpers.remove(key) }
  db.invitations.remove(key)
  after = reply_to(user, db, request)
  prove identical(before, after) by { cases request.query }
  proof_only(identical(before, after))
}

fn has_invited(db: State, parent_id: Str, user: User) -> Bool {
  db.invitations.has((parent_id, db.person(user.id)?.address else ""))
}
