// Decides whether a runner's strikes add up, in a time that hardly depends on the window's width.
//
// A strike is *linked* to the one before it in its folder, if a window could hold both. It counts a
// half in just the windows that do. So counting strikes and links, which the store does without
// reading them, can rule windows out. The strikes are only read if one is left.
//
// A link may be missing, for a strike that was found by an earlier release or with a narrower
// window. That rules out fewer windows, and never changes the answer.
part of standing

// The number of the answer that earned a strike, and its test's folder.
pub data Strike { number: Size, folder: Text }

// Takes account of the strike that this test has just earned. Returns whether its runner is now to
// be set aside.
pub fn add_strike(edit state: State, policy: Policy, key: TrialKey, strike: Answer) -> Bool {
  link(edit state, policy, key, strike)
  is_last_straw(state, policy, key.0, strike)
}

// Whether a new strike, along with those near it, is enough to set its runner aside.
fn is_last_straw(state: State, policy: Policy, run: Name, strike: Answer) -> Bool {
  first_start = strike.number - policy.window + 1
  if not may_add_up(state, policy, run, strike.runner, first_start, strike.number) { return false }

  set_aside = state.run(run).set_aside
  nearby = state.trials
    .all_by(it => it.strikes)
    .from((run, strike.runner, first_start))
    .before((run, strike.runner, strike.number + policy.window))

  var strikes = List<Strike>()
  for row in nearby {
    // An answer that's waiting to be withdrawn is no evidence against anyone.
    if row.value().answers.any(answer => set_aside.has(answer.runner)) { continue }
    strikes.push(Strike { number: row.walk_key().2, folder: names.folder_of(row.key().1) })
  }

  adds_up(policy, strikes)
}

// Whether some window has enough of one runner's strikes, which are given in rising order. They're
// added up in halves: one for each strike, and one more for each folder.
fn adds_up(policy: Policy, strikes: [Strike]) -> Bool {
  var in_folder = Map<Text, Int>(), first = 0
  for last, strike in strikes {
    in_folder.increment(strike.folder)
    while strike.number - strikes[first].number >= policy.window {
      folder = strikes[first].folder
      edit count = in_folder.get(folder) else panic("each strike in the window is counted")
      count -= 1
      if count == 0 { _ = in_folder.swap_remove(folder) }
      first += 1
    }

    if last - first + 1 + in_folder.size >= 2 * policy.strikes { return true }
  }

  false
}

// Whether a window that starts at an answer from `first` to `last` may have enough strikes. None
// has more than they all have together, so the range is only split while that's enough.
fn may_add_up(
  state: State,
  policy: Policy,
  run: Name,
  runner: Name,
  first: Int,
  last: Int,
) -> Bool {
  require first <= last
  decreases last - first

  start = (run, runner, first)
  end = (run, runner, last + policy.window)
  strikes = state.trials.all_by(it => it.strikes).from(start).before(end).count()

  // At least this many links lie wholly between the two.
  halved = state.strike_links.all_by(it => it.later_end).before(end).count()
    - state.strike_links.all_by(it => it.earlier_end).before(start).count()
  if 2 * strikes - halved < 2 * policy.strikes { return false }

  middle = (first + last).floor_div(2)
  first == last
    or may_add_up(state, policy, run, runner, first, middle)
    or may_add_up(state, policy, run, runner, middle + 1, last)
}

// Links in the strike that this test has just earned.
fn link(edit state: State, policy: Policy, key: TrialKey, strike: Answer) {
  claim identical(state, State { ..old state, strike_links: state.strike_links })

  (earlier, later) = neighbors(state, key, strike)
  set_link(edit state, policy, key, strike.runner, earlier, strike.number)
  if later is some(next) {
    set_link(edit state, policy, key, strike.runner, strike.number, next)
  }
}

// Closes the gap that's left when this test's strike is withdrawn.
pub fn withdraw_strike(edit state: State, policy: Policy, key: TrialKey, strike: Answer) {
  claim identical(state, State { ..old state, strike_links: state.strike_links })

  (earlier, later) = neighbors(state, key, strike)
  state.strike_links.remove((key.0, strike.runner, strike.number))
  if later is some(next) {
    set_link(edit state, policy, key, strike.runner, earlier, next)
  }
}

// Whether no other run's links have changed.
pub spec fn relinks_only(before: State, after: State, run: Name) -> Bool {
  every key: (Name, Name, Int) {
    key.0 == run or after.strike_links.row(key) == before.strike_links.row(key)
  }
}

// The numbers of the runner's strikes that come just before and after this one in its folder.
fn neighbors(state: State, key: TrialKey, strike: Answer) -> (Int?, Int?) {
  (run, folder) = (key.0, names.folder_of(key.1))
  in_folder = (run, strike.runner, folder)
  place = (run, strike.runner, folder, strike.number)
  var earlier = state.strike_links.all_by(it => it.folder).under(in_folder).before(place).reversed()
  var later = state.strike_links.all_by(it => it.folder).under(in_folder).after(place)
  (earlier.next().map(row => row.key().2), later.next().map(row => row.key().2))
}

// Records which strike comes before the `later` one, in this test's folder.
fn set_link(
  edit state: State,
  policy: Policy,
  key: TrialKey,
  runner: Name,
  earlier: Int?,
  later: Int,
) {
  is_near = earlier is some(number) and later - number < policy.window
  state.strike_links.put((key.0, runner, later), StrikeLink {
    folder: names.folder_of(key.1),
    earlier: if is_near { earlier } else { none },
  })
}
