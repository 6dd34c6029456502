import ./layout { Family, Setup }
import ./sheets { sheet }

// Two families, of two setups and one, with a quota of 2.
fn suite() -> Suite {
  setups = ["mug", "bowl", "towel"].map(object => Setup { robot: "panda", object, pose: "upright" })
  families: List<Family> = [
    Family { name: "rigid", setups: copy setups[..2] },
    Family { name: "cloth", setups: copy setups[2..] },
  ]

  Suite { id: 1, name: "Spring", quota: 2, min_shared_per_family: 1, families }
}

fn trial(position: Int, attempt: Int, success: Bool, is_void: Bool = false) -> PlacedTrial {
  PlacedTrial { version_id: 7, position, attempt, success, is_void }
}

test "a sheet has the first valid attempts, in whatever order the rows come" {
  var log: List<PlacedTrial> = [
    trial(2, 3, true),
    trial(0, 4, false),
    trial(0, 3, true),
    trial(2, 1, true),
    trial(0, 1, true, is_void: true),
    trial(2, 2, false),
    trial(0, 2, false),
    trial(1, 1, true, is_void: true),
  ]

  expect fill(log, 7, suite()) == sheet("FS - | SF")
  log.reverse()
  expect fill(log, 7, suite()) == sheet("FS - | SF")
}

test "a sheet has nothing of another version's" {
  expect fill([trial(0, 1, true)], 8, suite()) == sheet("- - | -")
  expect fill([], 7, suite()) == sheet("- - | -")
}
