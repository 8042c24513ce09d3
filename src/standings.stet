// A contest's standings. These are all that a chemist learns about anyone else's run.
import server/backend { User }
import ./access
import ./account
import ./ranking { is_ahead }
import ./roles { Role }
import ./state { State }

pub type Score = ranking.Score

pub data Standing { place: Int?, name: Text, score: Score, is_finished: Bool, is_you: Bool }

export query list(user: User, db: State, id: Text) -> List<Standing> {
  claim succeeds
    == (db.contests.row(id) is some(contest)
      and (contest.stage != :preparing or user.role >= Role.steward.rank()))
  claim if succeeds { shows_each_run_once(result, db, user.id, id) }
  claim if succeeds { is_placed_by_score(result) }
  claim if succeeds { is_best_first(result) }

  entrants = access.entrants(db, user, id)
  scores = entrants.map(entrant => entrant.score)
  standings = entrants.map(entrant => Standing {
    place: ranking.place(entrant.score, scores),
    name: account.name_of(db, entrant.chemist_id),
    score: entrant.score,
    is_finished: entrant.is_finished,
    is_you: entrant.chemist_id == user.id,
  })

  spec unsorted = standings
  lines = standings.sorted_by(
    it => (-it.score.passed_twice, -it.score.passed_once, it.name.lower_ascii())
  )

  // Sorting keeps the same lines, and so the number that are ahead of each.
  spec keys = db.runs.keys_in(:under(id))
  prove unsorted.size == keys.size
  prove every i in 0..keys.size {
    without_place(unsorted[i]) == saved_line(db, user.id, keys[i])
  }

  prove unsorted.map(without_place) == keys.map(key => saved_line(db, user.id, key))
  proof permutation_map(lines, unsorted, without_place)
  prove every score: Score {
    scores.count(other => is_ahead(other, score))
      == unsorted.count(other => is_ahead(other.score, score))
  }

  prove every score: Score {
    lines.count(other => is_ahead(other.score, score))
      == unsorted.count(other => is_ahead(other.score, score))
  }

  prove is_placed_by_score(unsorted)
  lines
}

// ## What the standings have to be

spec fn shows_each_run_once(lines: [Standing], db: State, user_id: Str, id: Text) -> Bool {
  is_permutation(
    lines.map(without_place),
    db.runs.keys_in(:under(id)).map(key => saved_line(db, user_id, key)),
  )
}

spec fn without_place(line: Standing) -> Standing? { Standing { ..line, place: none } }

spec fn saved_line(db: State, user_id: Str, key: (Text, Text)) -> Standing? {
  (ladder, progress) = (try db.contests.row(key.0)?.setup.ladder, try db.runs.row(key)?.progress)
  Standing {
    place: none,
    name: db.names.row(key.1) else "",
    score: Score { passed_twice: progress.passed_twice, passed_once: progress.passed_once },
    is_finished: not state.is_going_on(progress, ladder),
    is_you: key.1 == user_id,
  }
}

spec fn is_placed_by_score(lines: [Standing]) -> Bool {
  every line in lines {
    (line.place is none) == (line.score.passed_twice == 0)
      and if line.place is some(place) {
        place == 1 + lines.count(other => is_ahead(other.score, line.score))
      }
  }
}

spec fn is_best_first(lines: [Standing]) -> Bool {
  every lower in 0..lines.size {
    every upper in 0..lower { not is_ahead(lines[lower].score, lines[upper].score) }
  }
}

// Nobody is placed below someone who did no better, or level with someone who did worse.
pub proof fn places_are_fair(lines: [Standing], one: Standing, other: Standing) {
  require is_placed_by_score(lines) and lines.has(one) and lines.has(other)
  claim if one.place is some(place) and other.place is some(other_place) {
    (place < other_place) == is_ahead(one.score, other.score)
      and (place == other_place) == (one.score == other.score)
  }
}
