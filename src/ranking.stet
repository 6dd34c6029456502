// Turns a table of verdicts into ranks.
//
// A version ranks by how many others it beats, directly or through a chain of wins. Counting only
// direct wins would let it pass a rival who beat it, just by meeting more weak opponents.
part ranking_rules

import ./comparison { Verdict }

pub data Place {
  // 1 is best, and equals share a rank. It's none for a version with no verdict at all, unless it
  // needs none.
  rank: Int?,
  outranks: Int,  // How many others it beats, directly or through a chain of wins.
}

// `verdicts[a][b]` is how a did against b, and the result has a place for each row.
// `needs_no_verdict[a]` gives a a rank even if it has no verdict.
pub fn places(verdicts: [List<Verdict>], needs_no_verdict: [Bool]) -> List<Place> {
  require verdicts.all(row => row.size == verdicts.size), needs_no_verdict.size == verdicts.size

  claim result.size == verdicts.size
  claim every a in 0..verdicts.size {
    (result[a].rank is none)
      == (not needs_no_verdict[a] and verdicts[a].all(verdict => verdict == :no_verdict))
  }

  // The ranks are exactly those of the rule above.
  claim every a in 0..verdicts.size { result[a].outranks == outranked_by(verdicts, a) }
  claim every a in 0..verdicts.size {
    if result[a].rank is some(rank) { rank == rank_of(verdicts, a) }
  }

  // Nobody is ranked below a version that they beat.
  claim every a in 0..verdicts.size {
    every b in 0..verdicts.size {
      if verdicts[a][b] == :win and result[b].rank is some(theirs) {
        result[a].rank is some(ours) and ours <= theirs
      }
    }
  }

  // A chain of wins puts a version strictly above the one at its end, unless another chain leads
  // back. Only then do they share a rank.
  claim every a in 0..verdicts.size {
    every b in 0..verdicts.size {
      if leads_to(verdicts, a, b)
          and result[a].rank is some(ours)
          and result[b].rank is some(theirs) {
        if leads_to(verdicts, b, a) { ours == theirs } else { ours < theirs }
      }
    }
  }

  reaches = chains_of_wins(verdicts)
  outranks = reaches.map(row => row.count(is_reached => is_reached) - 1)
  prove every a in 0..verdicts.size { outranks[a] == outranked_by(verdicts, a) } by {
    row_counts_chains(reaches[a], verdicts, a)
  }

  prove every a in 0..verdicts.size {
    every b in 0..verdicts.size {
      if leads_to(verdicts, a, b) {
        if leads_to(verdicts, b, a) {
          rank_of(verdicts, a) == rank_of(verdicts, b)
        } else {
          rank_of(verdicts, a) < rank_of(verdicts, b)
        }
      }
    }
  } by {
    chains_decide_ranks(verdicts, a, b)
  }

  List.filled_by(verdicts.size, at => {
    is_ranked = needs_no_verdict[at] or verdicts[at].any(verdict => verdict != :no_verdict)
    ahead = outranks.count(other => other > outranks[at])
    Place { rank: if is_ranked { ahead + 1 } else { none }, outranks: outranks[at] }
  })
}

// `result[a][b]` is true if a chain of wins leads from a to b, or a is b. It's Warshall's
// algorithm.
fn chains_of_wins(verdicts: [List<Verdict>]) -> List<List<Bool>> {
  require verdicts.all(row => row.size == verdicts.size)

  claim is_closed_through(result, verdicts, verdicts.size)
  claim every a in 0..verdicts.size {
    every b in 0..verdicts.size { result[a][b] == leads_to(verdicts, a, b) }
  }

  size = verdicts.size
  prove every a in 0..size {
    every b in 0..size {
      if a == b or verdicts[a][b] == :win { leads_to(verdicts, a, b) }
    }
  } by {
    short_chain(verdicts, a, b)
  }

  var reaches =
    List.filled_by(size, a => List.filled_by(size, b => a == b or verdicts[a][b] == :win))
  for via in 0..size {
    // Each pass joins up the chains that meet at `via`, and leaves the earlier ones joined.
    invariant is_closed_through(reaches, verdicts, via)
    invariant every a in 0..size {
      every b in 0..size {
        if reaches[a][b] { leads_to(verdicts, a, b) }
      }
    }

    prove every a in 0..size {
      every b in 0..size {
        if reaches[a][via] and reaches[via][b] { leads_to(verdicts, a, b) }
      }
    } by {
      chains_join(verdicts, a, via, b)
    }

    reaches = List.filled_by(size, a => {
      List.filled_by(size, b => reaches[a][b] or (reaches[a][via] and reaches[via][b]))
    })
  }

  prove every a in 0..size {
    every b in 0..size {
      if leads_to(verdicts, a, b) { reaches[a][b] }
    }
  } by {
    closed_has_every_chain(reaches, verdicts, a, b)
  }

  reaches
}
