// These go around the routes, as one that's added later might.
import keys
import server/scenarios
import server/test_db
import ./lab { add_version, admin, enroll, named, refusal, suite_json, with_server }

with scenarios, Keys, keys.KeyChecks = lab.fake_keys()

test "the database keeps an account, with its name and role" {
  with_server(() => {
    _ = enroll("ann")
    with db.Pool = db.new_pool(), db.Db = test_db.of_scene() {
      expect refusal(() => db.execute("update account set role = 'supervisor'"))
        == "only_token_changes"
      expect refusal(() => db.execute("update account set name = 'bo'")) == "only_token_changes"
      expect refusal(() => db.execute("delete from account where id = 2")) == "account_is_kept"
    }
  })
}

test "the database keeps a method and a version as they were" {
  with_server(() => {
    ann = enroll("ann")
    _ = add_version(ann, "pinch")
    expect ann.post("/methods", named("scoop")).int_at("id") == 2
    with db.Pool = db.new_pool(), db.Db = test_db.of_scene() {
      expect refusal(() => db.execute("update method set owner_id = 1 where id = 2"))
        == "method_is_final"
      expect refusal(() => db.execute("delete from method where id = 2")) == "method_is_kept"
      expect refusal(() => db.execute("update version set method_id = 2")) == "version_is_final"
      expect refusal(() => db.execute("delete from version")) == "version_is_kept"
    }
  })
}

test "the database keeps a suite as it was defined" {
  with_server(() => {
    expect admin().post("/suites", suite_json(1, 1, [("rigid", ["mug"])])).status() == 201
    with db.Pool = db.new_pool(), db.Db = test_db.of_scene() {
      expect refusal(() => db.execute("update suite set quota = 2")) == "suite_is_final"
      expect refusal(() => db.execute("update suite_setup set object = 'ball'"))
        == "suite_setup_is_final"
      expect refusal(() => db.execute("delete from suite_setup")) == "suite_setup_is_kept"
      expect refusal(() => db.execute("delete from suite")) == "suite_setup_suite_id_fkey"
    }
  })
}

test "the database lets a contest be closed, and nothing else" {
  with_server(() => {
    lab.add_contest_suite()
    expect lab.open_contest(admin(), "Spring").status() == 201
    with db.Pool = db.new_pool(), db.Db = test_db.of_scene() {
      expect refusal(() => db.execute("update contest set name = 'Autumn', status = 'closed'"))
        == "contest_only_closes"
      expect db.execute("update contest set status = 'closed'") == 1
      expect refusal(() => db.execute("update contest set status = 'open'"))
        == "contest_only_closes"
      expect refusal(() => db.execute("delete from contest")) == "contest_is_kept"
    }
  })
}

test "the database keeps an entry, and refuses a second or one in another's name" {
  lab.with_contest(() => {
    ann = enroll("ann")
    expect lab.enter(ann, add_version(ann, "pinch")).status() == 201
    expect add_version(ann, "scoop") == 2
    with db.Pool = db.new_pool(), db.Db = test_db.of_scene() {
      expect refusal(() => db.execute("update entry set version_id = 2")) == "entry_is_final"
      expect refusal(() => db.execute("delete from entry")) == "entry_is_kept"
      expect refusal(() => db.execute("insert into entry values (1, 2, 2)"))
        == "entry_contest_id_owner_id_key"
      expect refusal(() => db.execute("insert into entry values (1, 2, 1)"))
        == "entry_owner_id_version_id_fkey"
    }
  })
}

test "the database refuses an entry, a trial or a voiding in a closed contest" {
  lab.with_contest(() => {
    lab.log_all(lab.contestant("ann"), 1, "mug:S", contest: 1)
    expect add_version(enroll("bo"), "scoop") == 2
    expect lab.close(admin(), force: true).status() == 200
    with db.Pool = db.new_pool(), db.Db = test_db.of_scene() {
      expect refusal(() => db.execute("insert into entry values (1, 2, 3)")) == "contest_is_open"
      expect refusal(() => db.execute("insert into voiding values (1, 1, now(), 'late')"))
        == "contest_is_open"
      expect refusal(() => db.execute("""
        insert into trial (contest_id, version_id, owner_id, robot, object, pose, attempt, success)
        values (1, 1, 2, 'panda', 'mug', 'upright', 2, true)
        """))
        == "contest_is_open"
    }
  })
}
