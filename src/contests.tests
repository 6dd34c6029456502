import keys
import tasks
import server/scenarios
import server/test_db
import ./lab {
  admin, close, contestant, enroll, log_all, log_trial, open_contest, refused, with_contest,
  with_server,
}

with scenarios, Keys, keys.KeyChecks = lab.fake_keys()

test "only a supervisor opens a contest, on a suite and under a name of its own" {
  with_server(() => {
    lab.add_contest_suite()
    expect open_contest(enroll("ann"), "Spring").status() == 403
    expect open_contest(admin(), "Spring", suite_id: 9).status() == 404
    expect open_contest(admin(), " ").status() == 400

    // The suite has this name too.
    opened = open_contest(admin(), "Spring")
    expect opened.status() == 201
    expect opened.body == `{"id":1,"name":"Spring","suite_id":1,"status":"open"}`
    expect refused(open_contest(admin(), "SPRING ")) == "409 name_taken"
    expect admin().get("/contests").int_at("items.size") == 1
  })
}

test "anyone sees the contests, in pages" {
  with_server(() => {
    lab.add_contest_suite()
    for name in ["Spring", "Autumn"] { expect open_contest(admin(), name).status() == 201 }

    ann = enroll("ann")
    first = ann.get("/contests?limit=1")
    expect first.json_at("items") == `[{"id":1,"name":"Spring","suite_id":1,"status":"open"}]`
    expect ann.get("/contests?after={first.text_at("next")}").text_at("items.0.name") == "Autumn"
    expect ann.get("/contests/2").text_at("name") == "Autumn"
    expect ann.get("/contests/3").status() == 404
  })
}

// ## Closing

test "only a supervisor closes a contest, and it takes force while an entry is unfinished" {
  with_contest(() => {
    ann = contestant("ann")
    expect close(ann, force: true).status() == 403 and close(admin(), contest: 9).status() == 404

    log_all(ann, 1, "mug:SS bowl:SS towel:S", contest: 1)
    expect refused(close(admin())) == "409 unfinished"
    expect refused(admin().post("/contests/1/close", `{"force":false}`)) == "409 unfinished"
    expect ann.get("/contests/1").text_at("status") == "open"

    force = each(true, false)
    if not force { log_all(ann, 1, "towel:F", contest: 1) }
    closed = close(admin(), force: force)
    expect closed.status() == 200 and closed.text_at("status") == "closed"
    expect closed.body == ann.get("/contests/1").body
  })
}

test "a contest with no entries closes, once, though a retry gets its reply" {
  with_contest(() => {
    retrying = admin().with_header("idempotency-key", "k")
    expect close(retrying).status() == 200 and close(retrying).status() == 200
    expect refused(close(admin())) == "409 contest_closed"
  })
}

test "a closed contest says so ahead of its other refusals, and saves nothing" {
  with_contest(() => {
    (ann, bo) = (contestant("ann"), enroll("bo"))
    scoop = lab.add_version(bo, "scoop")
    log_all(ann, 1, "mug:SS bowl:F", contest: 1)
    expect lab.void(admin(), 3).status() == 204 and close(admin(), force: true).status() == 200

    before = [admin().get("/trials").body, admin().get("/contests/1").body]
    replies = [
      lab.enter(bo, scoop),
      lab.enter(ann, 1),
      log_trial(ann, 1, "towel", true, contest: 1),
      log_trial(ann, 1, "mug", true, contest: 1),
      log_trial(ann, 1, "mugg", true, contest: 1),
      log_trial(bo, scoop, "mug", true, contest: 1),
      lab.void(admin(), 1),
      lab.void(admin(), 3),
      close(admin()),
    ]

    for reply in replies { expect refused(reply) == "409 contest_closed" }
    expect lab.enter(bo, 1).status() == 403 and log_trial(bo, 1, "mug", true, 1).status() == 403
    expect [admin().get("/trials").body, admin().get("/contests/1").body] == before
  })
}

// Goes around the routes, to take a second over a write, either before it's sent or before it's
// committed.
fn write_slowly(table_name: Str, is_sent_first: Bool) -> Int {
  with db.Pool = db.new_pool(), db.Db = test_db.of_scene() {
    db.transaction_no_retry(tx => {
      _ = load(edit tx, 1)
      if not is_sent_first { _ = tasks.sleep(1s) }
      added = match table_name {
        "entry" => tx.execute_and_count("insert into entry values (1, 2, 3)")
        "voiding" => tx.execute_and_count("insert into voiding values (1, 1, now(), 'late')")
        else => tx.execute_and_count("""
          insert into trial (contest_id, version_id, owner_id, robot, object, pose, attempt, success)
          values (1, 1, 2, 'panda', 'mug', 'upright', 2, true)
          """)
      }

      if is_sent_first { _ = tasks.sleep(1s) }
      added
    })
  }
}

test "a write that found the contest open can't commit once the closing has been answered" {
  with_contest(() => {
    log_all(contestant("ann"), 1, "mug:S", contest: 1)
    expect lab.add_version(enroll("bo"), "scoop") == 2

    (table_name, is_sent_first) = (each("entry", "trial", "voiding"), each(true, false))
    (written, closed) = tasks.all(
      () => lab.refusal(() => write_slowly(table_name, is_sent_first)),
      () => {
        scenarios.wait(200ms)
        close(admin(), force: true)
      },
    )

    // The second is the conflict after which a route would run again.
    expect written == if is_sent_first { "accepted" } else { "it can't be done now" }
    expect closed.body == admin().get("/contests/1").body
  })
}

test "without force, a closing loses to a voiding or an entry, or else refuses it" {
  with_contest(() => {
    (ann, bo) = (contestant("ann"), enroll("bo"))
    scoop = lab.add_version(bo, "scoop")
    log_all(ann, 1, "mug:SS bowl:SS towel:SS", contest: 1)

    is_entry = each(true, false)
    replies = simulate(only: [], () => tasks.map_index(2, at => {
      if at == 0 { return close(admin()) }
      if is_entry { lab.enter(bo, scoop) } else { lab.void(admin(), 1) }
    }))

    if replies[0].status() == 200 {
      expect refused(replies[1]) == "409 contest_closed"
    } else {
      expect refused(replies[0]) == "409 unfinished"
      expect replies[1].status() == if is_entry { 201 } else { 204 }
    }
  })
}
