// A contest's standings. These are all that a chemist learns about anyone else's run.
import server/backend { User }
import ./access
import ./account
import ./ranking
import ./state { State }

pub type Score = ranking.Score

pub data Standing { place: Int?, name: Text, score: Score, is_finished: Bool, is_you: Bool }

export query list(user: User, db: State, id: Text) -> List<Standing> {
  entrants = access.entrants(db, user, id)
  scores = entrants.map(entrant => entrant.score)
  standings = entrants.map(entrant => Standing {
    place: ranking.place(entrant.score, scores),
    name: account.name_of(db, entrant.chemist_id),
    score: entrant.score,
    is_finished: entrant.is_finished,
    is_you: entrant.chemist_id == user.id,
  })

  standings.sorted_by(it => (-it.score.passed_twice, -it.score.passed_once, it.name.lower_ascii()))
}
