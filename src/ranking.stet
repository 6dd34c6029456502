// Turns a table of verdicts into ranks.
//
// A version ranks by how many others it beats, directly or through a chain of wins. Counting only
// direct wins would let it pass a rival who beat it, just by meeting more weak opponents.
import ./comparison { Verdict }

pub data Place {
  // 1 is best, and equals share a rank. It's none for a version with no verdict at all.
  rank: Int?,
  outranks: Int,  // How many others it beats, directly or through a chain of wins.
}

// `verdicts[a][b]` is how a did against b, and the result has a place for each row.
pub fn places(verdicts: [List<Verdict>]) -> List<Place> {
  require verdicts.all(row => row.size == verdicts.size)

  claim result.size == verdicts.size
  claim every a in 0..verdicts.size {
    (result[a].rank is none) == verdicts[a].all(verdict => verdict == :no_verdict)
  }

  // Nobody is ranked below a version that they beat.
  claim every a in 0..verdicts.size {
    every b in 0..verdicts.size {
      if verdicts[a][b] == :win and result[b].rank is some(theirs) {
        result[a].rank is some(ours) and ours <= theirs
      }
    }
  }

  // A version that beat another, and that nobody beat, is ranked above it.
  claim every a in 0..verdicts.size {
    every b in 0..verdicts.size {
      if verdicts[a][b] == :win
          and verdicts.all(row => row[a] != :win)
          and result[b].rank is some(theirs) {
        result[a].rank is some(ours) and ours < theirs
      }
    }
  }

  outranks = chains_of_wins(verdicts).map(row => row.count(is_reached => is_reached) - 1)
  List.filled_by(verdicts.size, at => {
    is_ranked = verdicts[at].any(verdict => verdict != :no_verdict)
    ahead = outranks.count(other => other > outranks[at])
    Place { rank: if is_ranked { ahead + 1 } else { none }, outranks: outranks[at] }
  })
}

// `result[a][b]` is true if a chain of wins leads from a to b, or a is b. It's Warshall's
// algorithm.
fn chains_of_wins(verdicts: [List<Verdict>]) -> List<List<Bool>> {
  require verdicts.all(row => row.size == verdicts.size)

  claim is_closed_through(result, verdicts, verdicts.size)

  size = verdicts.size
  var reaches =
    List.filled_by(size, a => List.filled_by(size, b => a == b or verdicts[a][b] == :win))
  for via in 0..size {
    // Each pass joins up the chains that meet at `via`, and leaves the earlier ones joined.
    invariant is_closed_through(reaches, verdicts, via)

    reaches = List.filled_by(size, a => {
      List.filled_by(size, b => reaches[a][b] or (reaches[a][via] and reaches[via][b]))
    })
  }

  reaches
}

// `reaches` has every win, leads only to versions that have been beaten, and has joined up the
// chains that meet at one of the first `done`.
spec fn is_closed_through(reaches: [List<Bool>], verdicts: [List<Verdict>], done: Int) -> Bool {
  size = verdicts.size
  reaches.size == size
    and done <= size
    and (every a in 0..size { reaches[a].size == size and verdicts[a].size == size })
    and every a in 0..size {
      every b in 0..size {
        (if a == b or verdicts[a][b] == :win { reaches[a][b] })
          and (if a != b and reaches[a][b] {
            any winner in 0..size { verdicts[winner][b] == :win }
          })
          and every via in 0..done {
            if reaches[a][via] and reaches[via][b] { reaches[a][b] }
          }
      }
    }
}
