// What the four reports share. Each reads one snapshot of the database, and has a module of its
// own: win_table.stet, standings.stet, missing_trials.stet and head_to_head.stet.
import server/db
import server/http
import ./access { Member }
import ./comparison { Comparison, Rules }
import ./competitions { Competition, CompetitionId }
import ./entrants { Entrant }

// A version's sheet is filled in at one go, from up to a full quota at each of 2,000 setups.
pub const limits = http.Options { time_limit: 2m, memory: 1 << 30, cpu: 5s }

// The competition and its entrants, which include `newcomer` even if it hasn't tried the suite. A
// report on them can take seconds, so it's made in `request.compute`, after the connection is given
// back.
pub fn load(
  member: Member,
  which: CompetitionId,
  newcomer: Int? = none,
) -> (Competition, List<Entrant>) {
  db.snapshot(tx => {
    competition = competitions.load(edit tx, member, which)
    var all = entrants.load_all(edit tx, competition)
    if newcomer is some(id) and not all.any(entrant => entrant.version.version_id == id) {
      all.push(entrants.load(edit tx, competition, id))
    }

    (competition, all)
  })
}

pub fn rules_of(competition: Competition) -> Rules {
  (quota, minimum) = (competition.suite.quota, competition.suite.min_shared_per_family)
  Rules {
    quota,
    overlap: if competition.contest_id is none { :at_least(minimum) } else { :every_setup },
  }
}

pub fn compare(competition: Competition, own: Entrant, opponent: Entrant) -> Comparison {
  claim compares(result, competition, own, opponent)

  comparison.compare(own.sheet, opponent.sheet, rules_of(competition))
}

pub spec fn compares(
  found: Comparison,
  competition: Competition,
  own: Entrant,
  opponent: Entrant,
) -> Bool {
  opaque
  rules = Rules {
    quota: competition.suite.quota,
    overlap: match competition.contest_id {
      none => :at_least(competition.suite.min_shared_per_family)
      some(_) => :every_setup
    },
  }

  comparison.is_comparison_of(found, own.sheet, opponent.sheet, rules)
}
