// Saves the changes that requests make.
import server/rules
import server/saved_state
import ./rejection { Rejection }
import ./state { database, State }

// Runs `apply` on a draft of the State, and waits until its edits are on disk.
pub fn change<T: Copy + Owned>(
  apply: pure fn(edit State, Moment) -> T fails Rejection uses nothing,
) -> T {
  claim if succeeds { last saved_state.Database.change returned _ }

  database.change(rules.no_caller(), (state, tx) => apply(edit state, tx.now))
}

// Like `change`, for the steps of getting rid of data, which have to work when the store is full.
pub fn make_room<T: Copy + Owned>(
  apply: pure fn(edit State) -> T fails Rejection uses nothing,
) -> T {
  claim if succeeds { last saved_state.Database.change returned _ }

  database.change(rules.no_caller(), (state, tx) => {
    tx.allow_when_full()
    apply(edit state)
  })
}
