// The missing trials, as they're reported. gaps.stet chooses them.
import format
import json { Json }
import server/http
import server/verbs { Verbs }
import ./access { Member }
import ./competitions { Competition }
import ./entrants { Entrant, NamedVersion }
import ./gaps
import ./layout { Setup }
import ./results

pub fn add_routes(edit router: http.Router<access.Bearer>) {
  router.with(results.limits, group => {
    group.read("GET /suites/:id/missing-trials", show_missing_trials)
  })
}

type Limit = Int where 1 <= it <= 1000
data Wanted is http.Query { version_id: Int? = none, limit: Limit = 20 }

data MissingTrial is Json {
  version: format.Flat<NamedVersion>,
  family: Text,
  setup: format.Flat<Setup>,
  remaining: Int,
  completes: Int,
  advances: Int,
  shares: Int,
}

data MissingTrials is Json { missing_trials: List<MissingTrial> }

fn show_missing_trials(
  member: Member,
  request: http.Request,
  id: Int,
  wanted: Wanted,
) -> http.Response {
  (competition, all) = results.load(member, :suite(id), newcomer: wanted.version_id)
  http.json(200, request.compute(() => json.encode(missing_trials(competition, all, wanted))))
}

fn missing_trials(competition: Competition, all: [Entrant], wanted: Wanted) -> MissingTrials {
  asked_for = List.filled_by(all.size, at => at).filter(at => {
    wanted.version_id is none or wanted.version_id == all[at].version.version_id
  })

  best = gaps.best(
    all.map(entrant => entrant.sheet),
    asked_for,
    results.rules_of(competition),
    wanted.limit,
  )
  MissingTrials {
    missing_trials: best.map(gap => MissingTrial {
      version: format.Flat(all[gap.entrant].version),
      family: competition.suite.families[gap.family].name,
      setup: format.Flat(competition.suite.families[gap.family].setups[gap.setup]),
      remaining: gap.remaining,
      completes: gap.completes,
      advances: gap.advances,
      shares: gap.shares,
    }),
  }
}
