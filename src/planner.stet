// Postgres plans a statement by statistics that lag behind the tables. It expects no rows for a
// version, a suite or a contest that's newer than they are, so every way to find those looks free,
// and it may read all of a version's trials again for each of 2,000 setups.
import server/db { Tx }

// For the rest of the transaction, leaves Postgres no way to look rows up but by an index. A lookup
// that says `order by attempt` then has just one, which goes straight to a version's trials at a
// setup. A statement that can't do without a sort still works, but its plan is a guess.
pub fn follow_indexes(edit tx: Tx) {
  // What's turned off counts as very costly, which would set off the JIT compiler.
  _ = tx.all<Text>("""
    select set_config(name, 'off', true)
    from unnest(array['enable_seqscan', 'enable_sort', 'enable_material', 'jit']) name
    """)
}
