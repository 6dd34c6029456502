// The rules that the win table is proved to keep. None of this runs.
part of win_table

spec fn is_row_of(row: TableRow, competition: Competition, all: [Entrant], a: Int) -> Bool {
  0 <= a < all.size
    and row.version.value == all[a].version
    and row.against.size == all.size - 1
    and every b in 0..all.size {
      if b != a {
        is_cell_of(row.against[column_of(a, b)], competition, all[a], all[b])
      }
    }
}

// Where b is in a's row, which has no cell for a itself.
spec fn column_of(a: Int, b: Int) -> Int {
  if b > a { b - 1 } else { b }
}

pub spec fn is_cell_of(
  cell: Cell,
  competition: Competition,
  own: Entrant,
  opponent: Entrant,
) -> Bool {
  cell.opponent_id == opponent.version.version_id and any found: Comparison {
    compares(found, competition, own, opponent) and shows(cell, found)
  }
}

// This leaves out how the scores are rounded.
spec fn shows(cell: Cell, found: Comparison) -> Bool {
  cell.verdict == found.verdict
    and (cell.score is none) == (found.scores is none)
    and (cell.opponent_score is none) == (found.scores is none)
    and cell.shared_setups == found.families.sum(family => family.shared_setups)
    and cell.complete_setups == found.families.sum(family => family.complete_setups)
    and cell.wins == found.families.sum(family => family.wins)
    and cell.losses == found.families.sum(family => family.losses)
    and cell.unrun == found.families.sum(family => family.unrun)
    and cell.opponent_unrun == found.families.sum(family => family.opponent_unrun)
}

// The wins in my cell against you are the losses in yours against me, and our verdicts agree.
pub proof fn cells_mirror(
  competition: Competition,
  a: Entrant,
  b: Entrant,
  mine: Cell,
  yours: Cell,
) {
  require is_cell_of(mine, competition, a, b), is_cell_of(yours, competition, b, a)

  spec are_mirrored = mine.wins == yours.losses
    and mine.shared_setups == yours.shared_setups
    and mine.complete_setups == yours.complete_setups
    and mine.unrun == yours.opponent_unrun
    and (mine.verdict == :win) == (yours.verdict == :loss)
    and (mine.verdict == :tie) == (yours.verdict == :tie)
  claim are_mirrored

  prove every ours: Comparison {
    every theirs: Comparison {
      if compares(ours, competition, a, b)
          and shows(mine, ours)
          and compares(theirs, competition, b, a)
          and shows(yours, theirs) {
        are_mirrored
      }
    }
  } by {
    comparison.both_sides_agree(a.sheet, b.sheet, results.rules_of(competition), ours, theirs)
  }
}
