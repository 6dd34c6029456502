// The rules that the ranking is proved to keep. None of this runs.
part of standings

spec fn are_verdicts_of(
  verdicts: [List<Verdict>],
  competition: Competition,
  all: [Entrant],
) -> Bool {
  verdicts.size == all.size and every a, row in verdicts {
    row.size == all.size and every b, verdict in row {
      if a == b {
        verdict == :no_verdict
      } else {
        is_verdict_of(verdict, competition, all[a], all[b])
      }
    }
  }
}

spec fn is_verdict_of(
  verdict: Verdict,
  competition: Competition,
  own: Entrant,
  opponent: Entrant,
) -> Bool {
  any found: Comparison {
    compares(found, competition, own, opponent) and found.verdict == verdict
  }
}

spec fn is_finished_entry(competition: Competition, entrant: Entrant) -> Bool {
  opaque
  competition.contest_id is not none
    and comparison.is_finished(entrant.sheet, competition.suite.quota)
}

spec fn is_standing_of(
  row: Standing,
  competition: Competition,
  all: [Entrant],
  verdicts: [List<Verdict>],
  at: Int,
) -> Bool {
  0 <= at < min(all.size, verdicts.size)
    and row.version.value == all[at].version
    and (row.rank is none)
      == (not is_finished_entry(competition, all[at])
        and verdicts[at].all(verdict => verdict == :no_verdict))
    and (if row.rank is some(rank) { rank == ranking.rank_of(verdicts, at) })
    and row.outranks == ranking.outranked_by(verdicts, at)
    and row.won == verdicts[at].count_of(:win)
    and row.lost == verdicts[at].count_of(:loss)
    and row.tied == verdicts[at].count_of(:tie)
    and row.won + row.lost + row.tied + row.undecided == all.size - 1
}

// If the win table says that I beat you, we both have a rank, and mine is no worse.
pub proof fn ranking_respects_the_win_table(
  competition: Competition,
  all: [Entrant],
  verdicts: [List<Verdict>],
  a: Int,
  b: Int,
  cell: Cell,
  mine: Standing,
  yours: Standing,
) {
  require are_verdicts_of(verdicts, competition, all)
  require is_standing_of(mine, competition, all, verdicts, a),
    is_standing_of(yours, competition, all, verdicts, b)
  require a != b and is_cell_of(cell, competition, all[a], all[b]) and cell.verdict == :win

  claim mine.rank is some(ours) and yours.rank is some(theirs) and ours <= theirs

  verdicts_mirror(competition, all[a], all[b], cell.verdict, verdicts[b][a])
  verdicts_mirror(competition, all[a], all[b], verdicts[a][b], verdicts[b][a])
  ranking.winner_ranks_no_lower(verdicts, a, b)
}

proof fn verdicts_mirror(
  competition: Competition,
  a: Entrant,
  b: Entrant,
  mine: Verdict,
  yours: Verdict,
) {
  require is_verdict_of(mine, competition, a, b), is_verdict_of(yours, competition, b, a)

  claim (mine == :win) == (yours == :loss)

  prove every ours: Comparison {
    every theirs: Comparison {
      if compares(ours, competition, a, b) and compares(theirs, competition, b, a) {
        (ours.verdict == :win) == (theirs.verdict == :loss)
      }
    }
  } by {
    comparison.both_sides_agree(a.sheet, b.sheet, results.rules_of(competition), ours, theirs)
  }
}

// ## A contest

// A pair has a verdict exactly when both are finished, whatever the suite's minimum.
pub proof fn contest_verdict_needs_both_finished(
  competition: Competition,
  a: Entrant,
  b: Entrant,
  verdict: Verdict,
) {
  require competition.contest_id is not none, is_verdict_of(verdict, competition, a, b)

  claim (verdict != :no_verdict)
    == (is_finished_entry(competition, a) and is_finished_entry(competition, b))

  prove every found: Comparison {
    if compares(found, competition, a, b) {
      (found.verdict != :no_verdict)
        == (is_finished_entry(competition, a) and is_finished_entry(competition, b))
    }
  } by {
    comparison.verdict_waits_for_both_to_finish(
      a.sheet,
      b.sheet,
      results.rules_of(competition),
      found,
    )
  }
}

// Nobody gets a rank by stopping short, and nobody loses theirs because the others did.
pub proof fn contest_ranks_exactly_the_finished(
  competition: Competition,
  all: [Entrant],
  verdicts: [List<Verdict>],
  at: Int,
  row: Standing,
) {
  require competition.contest_id is not none and are_verdicts_of(verdicts, competition, all)
  require is_standing_of(row, competition, all, verdicts, at)

  claim (row.rank is not none) == comparison.is_finished(all[at].sheet, competition.suite.quota)

  prove every other in 0..all.size {
    if verdicts[at][other] != :no_verdict { is_finished_entry(competition, all[at]) }
  } by {
    contest_verdict_needs_both_finished(competition, all[at], all[other], verdicts[at][other])
  }
}
