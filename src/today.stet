// How the home stands for the time until the next visit.
import server/backend { User }
import ./access
import ./checklist { Checklist }
import ./events { Standing }
import ./household { Household }
import ./planner
import ./readiness
import ./routines { ListedRoutine, Need }
import ./state { State }

// It's all one result, so that the ticks, the list and the verdict on a screen always agree.
pub data Today {
  standing: Standing,
  needed_count: Int,
  routines: List<ListedRoutine>,
  essentials: List<Need>,
  list: Checklist,
}

export query summary(user: User, db: State, home_id: Text) -> Today {
  claim succeeds == db.admits(user.id, home_id)
  claim if succeeds { result.standing.is_true_of(db.saved_home(home_id)) }
  claim if succeeds {
    result.list.shows(db.saved_home(home_id), planner.plan(db.saved_home(home_id)))
  }

  home = access.viewer(db, user, home_id).household(db)
  Today {
    standing: Standing(home),
    needed_count: readiness.needed(home.setup).size,
    routines: routines.listed(home),
    essentials: essentials(home),
    list: checklist.of(home),
  }
}

fn essentials(home: Household) -> List<Need> {
  var found = List<Need>()
  for id, thing in home.setup.things {
    if thing.is_essential { found.push(routines.need(home, id)) }
  }

  found
}
