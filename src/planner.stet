// Keeps the large reads quick, whether or not the tables have been analyzed.
//
// Postgres plans a statement by statistics that lag behind the tables. It expects no rows for a
// version, a suite or a contest that's newer than they are, so every way to find those looks free,
// and it may read all of a version's trials again for each of 2,000 setups.
//
// So each of the three kinds of bulk read begins with `follow_indexes`: a report in
// competitions.stet, a contest's entries in entries.stet, and track_records.stet. The statements
// that come after it keep to these rules, and a comment that begins "Planner:" marks each oddity.
//
// 1. A lookup of one version's trials at one setup says `order by attempt`, even if it only counts
//    them. Just one index has that order, and it goes straight to those trials.
// 2. Any other `order by` is in the order of an index that the statement should read anyway. Sorts
//    are off, so an order chooses the plan. Otherwise the program sorts the rows.
// 3. Where the wrong index would look free, the condition is written so that no index serves it.
//
// A marked oddity is there for speed, so the scenes may pass without it. After simplifying one, run
// test/statistics_lag.py, test/first_contest.py and test/many_suites.py.
import server/db { Tx }

// For the rest of the transaction, leaves Postgres no way to look rows up but by an index. A
// statement that can't do without a sort still works, but its plan is a guess.
pub fn follow_indexes(edit tx: Tx) {
  // What's turned off counts as very costly, which would set off the JIT compiler.
  _ = tx.all<Text>("""
    select set_config(name, 'off', true)
    from unnest(array['enable_seqscan', 'enable_sort', 'enable_material', 'jit']) name
    """)
}
