// Opening a contest, and closing it.
import calls { Seen }
import server/backend { User }
import ./access
import ./state { Contest, Setup, State }

export mutation open(user: User, edit db: State, id: Text, seen: Seen<Setup>) {
  contest = access.working_bench(db, user, id).contest
  seen.check_unchanged(contest.setup)
  ready = db.sets.all().under(id).values().filter(set => set.status is :ready)
  for level in 1..=contest.setup.ladder.levels {
    if ready.count(set => set.level == level) < 2 {
      fail calls.invalid("Level {level} needs two sets ready before the contest can open.")
    }
  }

  db.contests.put(id, Contest { ..contest, stage: :open, ending: contest.ending_once_open() })
}

// `unfinished_runs` is how many the steward agreed to cut short. It isn't a Seen, since runs keep
// ending while they decide, and that does no harm.
export mutation close(user: User, edit db: State, id: Text, unfinished_runs: Int) {
  contest = access.bench(db, user, id).contest
  if contest.stage is :preparing { fail calls.invalid("This contest hasn't opened yet.") }
  if contest.stage is :closed { return }
  if access.entrants(db, user, id).count(entrant => not entrant.is_finished) > unfinished_runs {
    fail calls.invalid("A run has just started or reopened, so the contest is still open.")
  }

  db.contests.put(id, Contest { ..contest, stage: :closed })
}
