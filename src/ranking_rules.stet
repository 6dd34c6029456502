// What the claims of `places` mean, and the lemmas that prove them. None of this runs.
part of ranking

// ## What the claims mean

spec fn beat(verdicts: [List<Verdict>], a: Int, b: Int) -> Bool {
  0 <= a < verdicts.size
    and 0 <= b < verdicts.size
    and b < verdicts[a].size
    and verdicts[a][b] == :win
}

spec data Chain { versions: List<Int> }

// It goes from a to b, and each version in it beat the next.
spec fn is_chain(verdicts: [List<Verdict>], versions: [Int], a: Int, b: Int) -> Bool {
  versions.size > 0
    and versions[0] == a
    and versions[versions.size - 1] == b
    and every at in 1..versions.size { beat(verdicts, versions[at - 1], versions[at]) }
}

// A chain of wins leads from a to b, or a is b.
spec fn leads_to(verdicts: [List<Verdict>], a: Int, b: Int) -> Bool {
  opaque
  any chain: Chain { is_chain(verdicts, chain.versions, a, b) }
}

pub spec fn outranked_by(verdicts: [List<Verdict>], a: Int) -> Int {
  range_list(0, verdicts.size).count(b => b != a and leads_to(verdicts, a, b))
}

pub spec fn rank_of(verdicts: [List<Verdict>], a: Int) -> Int {
  1 + range_list(0, verdicts.size).count(b => outranked_by(verdicts, b) > outranked_by(verdicts, a))
}

// ## Chains

proof fn found_chain(verdicts: [List<Verdict>], chain: Chain, a: Int, b: Int) {
  require is_chain(verdicts, chain.versions, a, b)

  claim leads_to(verdicts, a, b)
}

proof fn short_chain(verdicts: [List<Verdict>], a: Int, b: Int) {
  claim if a == b or beat(verdicts, a, b) { leads_to(verdicts, a, b) }

  if a == b { found_chain(verdicts, Chain { versions: [a] }, a, b) }
  if beat(verdicts, a, b) { found_chain(verdicts, Chain { versions: [a, b] }, a, b) }
}

proof fn chains_join(verdicts: [List<Verdict>], a: Int, via: Int, b: Int) {
  claim if leads_to(verdicts, a, via) and leads_to(verdicts, via, b) { leads_to(verdicts, a, b) }

  prove every first: Chain {
    every second: Chain {
      if is_chain(verdicts, first.versions, a, via)
          and is_chain(verdicts, second.versions, via, b) {
        leads_to(verdicts, a, b)
      }
    }
  } by {
    found_chain(verdicts, Chain { versions: first.versions + second.versions[1..] }, a, b)
  }
}

// ## Warshall's algorithm finds every chain

// `reaches` has every win, and has joined up the chains that meet at one of the first `done`.
spec fn is_closed_through(reaches: [List<Bool>], verdicts: [List<Verdict>], done: Int) -> Bool {
  size = verdicts.size
  reaches.size == size
    and done <= size
    and (every a in 0..size { reaches[a].size == size and verdicts[a].size == size })
    and every a in 0..size {
      every b in 0..size {
        (if a == b or verdicts[a][b] == :win { reaches[a][b] }) and every via in 0..done {
          if reaches[a][via] and reaches[via][b] { reaches[a][b] }
        }
      }
    }
}

proof fn closed_has_every_chain(reaches: [List<Bool>], verdicts: [List<Verdict>], a: Int, b: Int) {
  require is_closed_through(reaches, verdicts, verdicts.size)
  require 0 <= a < verdicts.size and 0 <= b < verdicts.size

  claim if leads_to(verdicts, a, b) { reaches[a][b] }

  prove every chain: Chain {
    if is_chain(verdicts, chain.versions, a, b) { reaches[a][b] }
  } by {
    closed_has_chain(reaches, verdicts, chain.versions, a, b)
  }
}

proof fn closed_has_chain(
  reaches: [List<Bool>],
  verdicts: [List<Verdict>],
  versions: [Int],
  a: Int,
  b: Int,
) {
  require is_closed_through(reaches, verdicts, verdicts.size), is_chain(verdicts, versions, a, b)
  require 0 <= a < verdicts.size and 0 <= b < verdicts.size

  claim reaches[a][b]

  if versions.size > 1 {
    spec previous = versions[versions.size - 2]
    closed_has_chain(reaches, verdicts, versions[..versions.size - 1], a, previous)
  }
}

// ## Counting

proof fn row_counts_chains(row: [Bool], verdicts: [List<Verdict>], a: Int) {
  require row.size == verdicts.size and 0 <= a < row.size
  require every b in 0..row.size { row[b] == leads_to(verdicts, a, b) }

  claim row.count(is_reached => is_reached) - 1 == outranked_by(verdicts, a)

  counts_itself(verdicts, a)
}

proof fn counts_itself(verdicts: [List<Verdict>], a: Int) {
  require 0 <= a < verdicts.size

  claim outranked_by(verdicts, a)
    == range_list(0, verdicts.size).count(b => leads_to(verdicts, a, b)) - 1

  short_chain(verdicts, a, a)
  count_differs_at(
    range_list(0, verdicts.size),
    a,
    b => leads_to(verdicts, a, b),
    b => b != a and leads_to(verdicts, a, b),
  )
}

// a outranks all that b does, and one more unless b leads back to a.
proof fn chains_decide_ranks(verdicts: [List<Verdict>], a: Int, b: Int) {
  require 0 <= a < verdicts.size and 0 <= b < verdicts.size

  claim if leads_to(verdicts, a, b) {
    if leads_to(verdicts, b, a) {
      rank_of(verdicts, a) == rank_of(verdicts, b)
    } else {
      rank_of(verdicts, a) < rank_of(verdicts, b)
    }
  }

  if leads_to(verdicts, a, b) {
    counts_itself(verdicts, a)
    prove every c in 0..verdicts.size {
      if leads_to(verdicts, b, c) { leads_to(verdicts, a, c) }
    } by {
      chains_join(verdicts, a, b, c)
    }

    if leads_to(verdicts, b, a) {
      prove every c in 0..verdicts.size {
        if leads_to(verdicts, a, c) { leads_to(verdicts, b, c) }
      } by {
        // b reaches c by way of a.
        chains_join(verdicts, b, a, c)
      }

      prove outranked_by(verdicts, a) == outranked_by(verdicts, b)
    } else {
      prove outranked_by(verdicts, a) > outranked_by(verdicts, b)
    }
  }
}

pub proof fn winner_ranks_no_lower(verdicts: [List<Verdict>], a: Int, b: Int) {
  require beat(verdicts, a, b)

  claim rank_of(verdicts, a) <= rank_of(verdicts, b)

  short_chain(verdicts, a, b)
  chains_decide_ranks(verdicts, a, b)
}
