// The four reports, through their routes.
import keys
import server/scenarios { Reply, TestClient, anonymous, kill, start }
import ./lab { add_version, admin, enroll, log_all, log_trial, suite_json, with_server }

with scenarios, Keys, keys.KeyChecks = lab.fake_keys()

// Suite 1, with a quota of 2.
fn add_suite() {
  families: List<(Text, List<Text>)> = [("rigid", ["mug", "bowl", "ball"]), ("cloth", ["towel"])]
  expect admin().post("/suites", suite_json(2, 1, families)).int_at("id") == 1
}

// Adds a student and a method, both called `name`, with these trials.
fn student_with(name: Str, trials: Str) -> TestClient {
  student = enroll(name)
  log_all(student, add_version(student, name), trials)
  student
}

test "the win table compares each pair from both sides" {
  with_server(() => {
    ann = student_with("ann", "mug:SS bowl:SF ball:SS towel:FF")
    _ = student_with("bo", "mug:FS bowl:FS towel:SS")
    _ = student_with("cy", "mug:S")
    _ = student_with("di", "sponge:SS")
    add_suite()

    wins = ann.get("/suites/1/win-table")
    expect wins.int_at("rows.size") == 3 and wins.text_at("rows.1.method") == "bo"
    expect wins.json_at("rows.0.against.0")
      == `{"opponent_id":2,"verdict":"loss","score":0.375,`
        + `"opponent_score":0.75,"shared_setups":3,"complete_setups":3,`
        + `"wins":2,"losses":3,"unrun":0,"opponent_unrun":0}`
    expect wins.json_at("rows.1.against.0")
      == `{"opponent_id":1,"verdict":"win","score":0.75,`
        + `"opponent_score":0.375,"shared_setups":3,"complete_setups":3,`
        + `"wins":3,"losses":2,"unrun":0,"opponent_unrun":0}`
    expect wins.json_at("rows.2.against.1")
      == `{"opponent_id":2,"verdict":"no_verdict","score":null,`
        + `"opponent_score":null,"shared_setups":1,"complete_setups":0,`
        + `"wins":1,"losses":1,"unrun":1,"opponent_unrun":0}`

    kill()
    start([])
    expect ann.get("/suites/1/win-table").body == wins.body
    expect anonymous().get("/suites/1/win-table").status() == 401
    expect ann.get("/suites/2/win-table").status() == 404
  })
}

test "a comparison shows each family" {
  with_server(() => {
    add_suite()
    ann = student_with("ann", "mug:SS bowl:SF ball:SS towel:F")
    _ = student_with("bo", "mug:FS bowl:FS")

    pair = ann.get("/suites/1/comparisons/1/2")
    expect pair.text_at("verdict") == "no_verdict" and pair.int_at("families.1.shared_setups") == 0
    expect pair.json_at("families.0")
      == `{"name":"rigid","shared_setups":2,"complete_setups":2,"rounds":4,`
        + `"successes":3,"opponent_successes":2,"wins":2,"losses":1,"unrun":0,"opponent_unrun":0}`
    expect ann.get("/suites/1/comparisons/1/1").status() == 400
    expect ann.get("/suites/1/comparisons/1/9").status() == 404
  })
}

test "reruns past the quota change nothing, until a supervisor voids an earlier attempt" {
  with_server(() => {
    add_suite()
    ann = student_with("ann", "mug:FF towel:SS")
    _ = student_with("bo", "mug:SFSS towel:SS")
    before = ann.get("/suites/1/win-table")
    expect before.text_at("rows.0.against.0.verdict") == "loss"

    log_all(ann, 1, "mug:SSS")
    expect ann.get("/suites/1/win-table").body == before.body

    expect lab.void(admin(), 1).status() == 204
    expect ann.get("/suites/1/comparisons/1/2").text_at("verdict") == "tie"
    expect lab.void(admin(), 2).status() == 204
    expect ann.get("/suites/1/comparisons/1/2").text_at("verdict") == "win"
  })
}

test "the same object on another robot or in another pose is another setup" {
  with_server(() => {
    add_suite()
    ann = student_with("ann", "")
    for (robot, pose) in [("ur5", "upright"), ("panda", "tipped")] {
      body = lab.trial_json(1, "mug", true, robot: robot, pose: pose)
      expect ann.post("/trials", body).int_at("attempt") == 1
    }

    expect ann.get("/suites/1/win-table").body == `{"rows":[]}`
  })
}

test "the ranking puts the best first, and those with no verdict last" {
  with_server(() => {
    add_suite()
    expect admin().get("/suites/1/ranking").body == `{"ranking":[]}`

    // Ann never fails, but she has only tried the easy ball.
    ann = student_with("ann", "ball:SS")
    _ = student_with("bo", "mug:SF towel:FF")
    _ = student_with("cy", "mug:SF towel:SS")

    ranked = ann.get("/suites/1/ranking")
    expect ranked.json_at("ranking.0")
      == `{"rank":1,"version_id":3,"method":"cy","version":"v1",`
        + `"owner_id":4,"outranks":1,"won":1,"lost":0,"tied":0,"undecided":1}`
    expect ranked.text_at("ranking.1.method") == "bo" and ranked.int_at("ranking.1.rank") == 2
    expect ranked.text_at("ranking.2.method") == "ann"
      and ranked.json_at("ranking.2.rank") == "null"
  })
}

// README.md warns of this.
test "a version that has only tied can rank last, even if it tied the winner" {
  with_server(() => {
    add_one_family(1, 1, ["a", "b", "c"])
    ann = student_with("ann", "a:S")
    _ = student_with("bo", "a:S b:S")
    _ = student_with("cy", "b:F c:S")
    _ = student_with("di", "b:F c:F")
    expect ranks(1) == [(2, 1), (3, 2), (1, 3), (4, 3)]

    ranked = ann.get("/suites/1/ranking")
    expect ["tied", "lost", "undecided"].map(name => ranked.int_at("ranking.2.{name}")) == [1, 0, 2]
  })
}

test "running the first missing trial gives the verdicts that it promised" {
  with_server(() => {
    add_suite()
    ann = student_with("ann", "mug:SS")
    _ = student_with("bo", "mug:FF bowl:SS towel:SS")
    _ = student_with("cy", "mug:SS towel:FF")

    missing = ann.get("/suites/1/missing-trials")
    expect missing.int_at("missing_trials.size") == 3
    expect missing.json_at("missing_trials.0")
      == `{"version_id":1,"method":"ann","version":"v1",`
        + `"owner_id":2,"family":"cloth","robot":"panda","object":"towel","pose":"upright",`
        + `"remaining":2,"completes":2,"advances":2,"shares":2}`
    expect ann.get("/suites/1/missing-trials?limit=1").int_at("missing_trials.size") == 1

    log_all(ann, 1, "towel:SS")
    expect ann.get("/suites/1/ranking").int_at("ranking.0.won") == 2
  })
}

test "one version's missing trials can be asked for, even before it has any" {
  with_server(() => {
    add_suite()
    ann = student_with("ann", "mug:SS")
    _ = student_with("bo", "mug:FF towel:SS")
    _ = student_with("cy", "")

    expect ann.get("/suites/1/missing-trials?version_id=2").int_at("missing_trials.size") == 0
    newcomer = ann.get("/suites/1/missing-trials?version_id=3")
    expect newcomer.int_at("missing_trials.size") == 2
    expect newcomer.text_at("missing_trials.0.object") == "mug"
    expect ann.get("/suites/1/missing-trials?version_id=9").status() == 404
    expect ann.get("/suites/1/missing-trials?limit=0").status() == 400
  })
}

test "a missing trial can be logged as it's shown, though that's longer than it was typed" {
  with_server(() => {
    typed = "Maßkrug " + "x".repeat(92)
    expect admin().post("/suites", suite_json(1, 1, [("rigid", [typed])])).status() == 201
    (ann, bo) = (student_with("ann", ""), student_with("bo", ""))
    expect log_trial(bo, 2, typed, false).status() == 201

    shown = ann.get("/suites/1/missing-trials?version_id=1").text_at("missing_trials.0.object")
    expect shown == "masskrug " + "x".repeat(92)
    expect log_trial(ann, 1, shown, true).status() == 201
    expect ann.get("/suites/1/comparisons/1/2").text_at("verdict") == "win"
  })
}

// ## Quotas that aren't full
// Ann's version is 1, and Bo's is 2.

fn add_one_family(quota: Int, min_shared: Int, take objects: List<Text>) {
  expect admin().post("/suites", suite_json(quota, min_shared, [("rigid", objects)])).status()
    == 201
}

fn ann_against_bo() -> Reply { admin().get("/suites/1/comparisons/1/2") }

// Ann's verdict and both scores, as in "win 0.625 0.5".
fn outcome() -> Text {
  pair = ann_against_bo()
  "{pair.text_at("verdict")} {pair.json_at("score")} {pair.json_at("opponent_score")}"
}

// Expects the comparison to have these counts, which are written as "wins=1 families.0.rounds=4".
fn expect_counts(counts: Str) {
  pair = ann_against_bo()
  fields = counts.words().map(word => copy word.cut('=').0)
  expect fields.map(field => "{field}={pair.int_at(field)}").join(" ") == counts
}

// Each missing trial as "method object remaining/completes/advances/shares".
fn still_missing() -> List<Text> {
  reply = admin().get("/suites/1/missing-trials")
  List.filled_by(reply.int_at("missing_trials.size"), at => {
    item = "missing_trials.{at}"
    counts =
      ["remaining", "completes", "advances", "shares"].map(name => reply.json_at("{item}.{name}"))
    "{reply.text_at("{item}.method")} {reply.text_at("{item}.object")} {counts.join("/")}"
  })
}

test "repeating only an easy object doesn't turn a loss into a win" {
  with_server(() => {
    add_one_family(5, 3, ["mug", "bowl", "pan"])
    ann = student_with("ann", "mug:SSSSS bowl:F pan:F")
    _ = student_with("bo", "mug:FFFFF bowl:SSSSS pan:SSSSS")
    expect outcome() == "no_verdict null null"
    expect_counts("shared_setups=3 complete_setups=1 families.0.rounds=15")
    expect_counts("wins=5 losses=10 unrun=8 opponent_unrun=0")
    expect still_missing() == ["ann bowl 4/0/1/1", "ann pan 4/0/1/1"]

    log_all(ann, 1, "bowl:FFFF")
    expect still_missing() == ["ann pan 4/1/1/1"]

    log_all(ann, 1, "pan:FFFF")
    expect outcome() == "loss {1.0 / 3.0} {2.0 / 3.0}" and still_missing().is_empty()
    expect ranks(1) == [(2, 1), (1, 2)]
  })
}

test "nor does it where one complete setup is enough for a verdict" {
  with_server(() => {
    add_one_family(5, 1, ["mug", "bowl", "pan"])
    ann = student_with("ann", "mug:S bowl:F pan:F")
    _ = student_with("bo", "mug:FFFFF bowl:SSSSS pan:SSSSS")
    expect outcome() == "no_verdict null null"
    expect_counts("wins=1 losses=10 unrun=12")

    log_all(ann, 1, "mug:SSSS")
    expect outcome() == "loss {1.0 / 3.0} {2.0 / 3.0}"
    expect_counts("unrun=8")
    expect still_missing() == ["ann bowl 4/0/0/1", "ann pan 4/0/0/1"]
  })
}

test "an attempt is a failure until it's run, and again once it's voided" {
  with_server(() => {
    add_one_family(2, 1, ["mug", "bowl"])
    ann = student_with("ann", "mug:SS bowl:F")  // These are trials 1 to 3.
    _ = student_with("bo", "mug:SF bowl:SS")    // These are 4 to 7.
    expect outcome() == "loss 0.5 0.75"
    expect_counts("wins=1 losses=2 unrun=1")

    log_all(ann, 1, "bowl:S")
    expect outcome() == "tie 0.75 0.75"
    tied = ann_against_bo().body
    log_all(ann, 1, "bowl:S")
    expect ann_against_bo().body == tied

    expect lab.void(admin(), 1).status() == 204
    expect outcome() == "loss 0.5 0.75"
    expect_counts("complete_setups=1 wins=0 losses=1 unrun=1")

    expect lab.void(admin(), 6).status() == 204
    expect outcome() == "no_verdict null null"
    expect_counts("complete_setups=0 unrun=1 opponent_unrun=1")
    expect still_missing() == ["ann mug 1/1/1/1", "bo bowl 1/1/1/1"]
  })
}

test "the scores cover every shared setup, and not one that only one side has begun" {
  with_server(() => {
    families: List<(Text, List<Text>)> = [("rigid", ["mug", "bowl", "pan"]), ("cloth", ["towel"])]
    expect admin().post("/suites", suite_json(2, 1, families)).status() == 201
    _ = student_with("ann", "mug:SS bowl:S pan:F towel:SF")
    _ = student_with("bo", "mug:FF bowl:F towel:SS")
    expect outcome() == "win 0.625 0.5"
    expect_counts("shared_setups=3 complete_setups=2 wins=3 losses=1 unrun=1 opponent_unrun=1")
    expect_counts("families.0.rounds=4 families.1.rounds=2")
    expect still_missing() == ["ann bowl 1/0/0/1", "bo bowl 1/0/0/1", "bo pan 2/0/0/1"]
  })
}

test "of two missing trials that are equally useful, the one that's nearer to full comes first" {
  with_server(() => {
    add_one_family(3, 1, ["mug", "bowl"])
    ann = student_with("ann", "mug:S bowl:SS")
    _ = student_with("bo", "mug:SSS bowl:SSS")
    expect still_missing() == ["ann bowl 1/1/1/1", "ann mug 2/1/1/1"]

    ranked = ann.get("/suites/1/ranking")
    expect ranked.json_at("ranking.0.rank") == "null" and ranked.json_at("ranking.1.rank") == "null"
  })
}

// ## What a student can still gain
// README.md warns of each of these.

fn ranks(suite: Int) -> List<(Int, Int)> {
  reply = admin().get("/suites/{suite}/ranking")
  List.filled_by(reply.int_at("ranking.size"), at => {
    (reply.int_at("ranking.{at}.version_id"), reply.int_at("ranking.{at}.rank"))
  })
}

test "stopping one attempt short leaves no verdict in place of a loss, and keeps other wins" {
  with_server(() => {
    add_one_family(2, 1, ["mug", "bowl"])
    ann = student_with("ann", "mug:SS bowl:F")
    _ = student_with("bo", "bowl:SS")
    _ = student_with("cy", "mug:FF bowl:FF")
    expect outcome() == "no_verdict null null" and ranks(1) == [(1, 1), (2, 1), (3, 3)]
    expect still_missing()[0] == "ann bowl 1/1/1/2"

    log_all(ann, 1, "bowl:S")
    expect ranks(1) == [(2, 1), (1, 2), (3, 3)]
  })
}

test "a method gets a fresh quota under a new version's name" {
  with_server(() => {
    add_suite()
    ann = student_with("ann", "mug:FF towel:FF")
    _ = student_with("bo", "mug:SF towel:SF")
    log_all(ann, ann.post("/methods/1/versions", lab.named("v2")).int_at("id"), "mug:SS towel:SS")
    expect ranks(1) == [(3, 1), (2, 2), (1, 3)]
  })
}

test "a throwaway version lifts its owner past a rival who tied, or level with one who won" {
  with_server(() => {
    objects: List<Text> = ["mug", "bowl", "pan"]
    expect admin().post("/suites", suite_json(1, 1, [("rigid", objects)])).status() == 201
    is_tie = each(true, false)
    ann = student_with("ann", if is_tie { "mug:S pan:S" } else { "mug:F pan:S" })
    _ = student_with("bo", "mug:S bowl:F")
    expect ranks(1) == if is_tie { [(1, 1), (2, 1)] } else { [(2, 1), (1, 2)] }

    log_all(ann, add_version(ann, "throwaway"), if is_tie { "pan:F" } else { "pan:F bowl:S" })
    expect ranks(1) == if is_tie { [(1, 1), (2, 2), (3, 2)] } else { [(1, 1), (2, 1), (3, 1)] }
  })
}

// ## A contest's results

test "a contest's reports are sealed from students until it's closed" {
  lab.with_contest(() => {
    (ann, bo) = (lab.contestant("ann"), lab.contestant("bo"))
    log_all(ann, 1, "mug:SS", contest: 1)
    prof = enroll("prof", "supervisor")

    for report in [
      "win-table", "ranking", "comparisons/1/2", "comparisons/1/1", "comparisons/1/9",
    ] {
      for student in [ann, bo] {
        expect lab.refused(student.get("/contests/1/{report}")) == "403 sealed"
      }

      expect ann.get("/contests/9/{report}").status() == 404
    }

    reports: List<Text> = ["win-table", "ranking", "comparisons/1/2"]
    while_open = reports.map(report => prof.get("/contests/1/{report}"))
    expect while_open.all(reply => reply.status() == 200)
    expect lab.close(prof, force: true).status() == 200
    for at, report in reports {
      expect bo.get("/contests/1/{report}").body == while_open[at].body
    }

    expect bo.get("/contests/1/comparisons/1/1").status() == 400
  })
}

test "a contest compares its entries alone, and has a verdict once both are finished" {
  lab.with_contest(() => {
    (ann, bo) = (lab.contestant("ann"), lab.contestant("bo"))
    _ = student_with("cy", "mug:SS")
    expect admin().get("/contests/1/win-table").int_at("rows.size") == 2
    for pair in ["1/3", "3/1", "1/9"] {
      expect admin().get("/contests/1/comparisons/{pair}").status() == 404
    }

    log_all(ann, 1, "mug:SS bowl:SS towel:SS", contest: 1)
    log_all(bo, 2, "mug:FF bowl:F towel:FF", contest: 1)
    log_all(bo, 2, "bowl:SS")
    expect admin().get("/contests/1/comparisons/1/2").text_at("verdict") == "no_verdict"

    log_all(bo, 2, "bowl:S", contest: 1)
    expect admin().get("/contests/1/win-table").json_at("rows.0.against.0")
      == `{"opponent_id":2,"verdict":"win","score":1,"opponent_score":0.125,"shared_setups":3,`
        + `"complete_setups":3,"wins":5,"losses":0,"unrun":0,"opponent_unrun":0}`
  })
}

test "a finished entry has a rank even by itself, and an unfinished one has none" {
  lab.with_contest(() => {
    expect admin().get("/contests/1/ranking").body == `{"ranking":[]}`
    (ann, bo) = (lab.contestant("ann"), lab.contestant("bo"))
    log_all(ann, 1, "mug:SS bowl:SS towel:S", contest: 1)
    log_all(bo, 2, "mug:FF bowl:FF towel:FF", contest: 1)
    expect admin().get("/contests/1/ranking").json_at("ranking.0")
      == `{"rank":1,"version_id":2,"method":"bo","version":"v1",`
        + `"owner_id":3,"outranks":0,"won":0,"lost":0,"tied":0,"undecided":1}`
    expect lab.places(admin(), contest: 1) == "bo:1 ann:null"

    log_all(ann, 1, "towel:F", contest: 1)
    expect lab.places(admin(), contest: 1) == "ann:1 bo:2"
  })
}

test "in a suite, filling every quota earns no rank without a verdict" {
  with_server(() => {
    lab.add_contest_suite()
    ann = student_with("ann", "mug:SS bowl:SS towel:SS")
    expect ann.get("/suites/1/ranking").json_at("ranking.0.rank") == "null"
  })
}
