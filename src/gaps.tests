import ./sheets { sheet }

// Each gap as "entrant@family.setup completes/advances/shares".
fn listed(texts: [Str], min_complete: Int = 1, limit: Size = 100, quota: Size = 1) -> List<Text> {
  everyone = List.filled_by(texts.size, at => at)
  best(
    texts.map(text => sheet(text)),
    everyone,
    Rules { quota, overlap: :at_least(min_complete) },
    limit,
  )
    .map(gap => {
      "{gap.entrant}@{gap.family}.{gap.setup} {gap.completes}/{gap.advances}/{gap.shares}"
    })
}

test "the trial that gives the most verdicts comes first" {
  sheets = ["S | - -", "F | S S", "S | - F"]
  expect listed(sheets) == ["0@1.1 2/2/2", "0@1.0 1/1/1", "2@1.0 0/0/1"]
  expect listed(sheets, limit: 1) == ["0@1.1 2/2/2"]
}

test "a pair that's two trials short is only advanced" {
  expect listed(["S | -", "- | F"]) == ["0@1.0 0/1/1", "1@0.0 0/1/1"]
  expect listed(["S - -", "- F -"], min_complete: 2) == ["0@0.1 0/1/1", "1@0.0 0/1/1"]
}

test "a family that nobody has tried is still suggested" {
  expect listed(["S | -", "F | -"]) == ["0@1.0 0/1/0", "1@1.0 0/1/0"]
}

test "a setup is missing until it's full, and filling it is one step however much is left" {
  expect listed(["S", "FFF"], quota: 3) == ["0@0.0 1/1/1"]
  expect listed(["S", "F"], quota: 3) == ["0@0.0 0/1/1", "1@0.0 0/1/1"]
  expect listed(["SSS S S", "FFF F -"], quota: 3) == ["0@0.1 0/0/1", "1@0.1 0/0/1", "1@0.2 0/0/1"]
}

test "among equals, the fewest remaining come first, and crowd out an older version's" {
  expect listed(["S", "FF"], quota: 3) == ["1@0.0 0/1/1", "0@0.0 0/1/1"]
  expect listed(["S", "FF"], limit: 1, quota: 3) == ["1@0.0 0/1/1"]
}

test "nothing is missing from a full table, or from one with no pairs" {
  expect listed(["S F", "F F"]).is_empty()
  expect listed(["S -"]).is_empty()
  expect listed([]).is_empty()
}
