// The official suites. A suite can't be changed once it's defined, so its results only move when a
// trial is logged or voided.
import error
import json { Json }
import sql { Row }
import server/db { Page, Tx }
import server/http { Created }
import server/owned
import server/row_ids { Id }
import server/verbs { Verbs }
import ./access { Member, Suites, Supervisor }
import ./layout { Family, Listing, Setup }
import ./names { Name, SetupName }

pub fn add_routes(edit router: http.Router<access.Bearer>) {
  router.with(http.Options { max_body: 8 << 20, cpu: 2s }, group => {
    group.change("POST /suites", add_suite)
  })

  router.read("GET /suites", list_suites)
  router.query("GET /suites/:id", show_suite)
}

const max_families = 50
const max_setups = 2000

pub type Quota = Int where 1 <= it <= 100
pub type MinShared = Int where 1 <= it <= max_setups

pub data Suite is Json {
  id: Int,
  name: Text,
  quota: Quota,                      // How many of a version's attempts count at each setup.
  min_shared_per_family: MinShared,  // How many complete setups a verdict needs in each family.
  families: List<Family>,
}

data Summary is Json, Row {
  id: Id<Suites>,
  name: Text,
  quota: Quota,
  min_shared_per_family: MinShared,
}

data NewSetup is Json { robot: SetupName, object: SetupName, pose: SetupName }
data NewFamily is Json { name: Name, setups: List<NewSetup> }

data NewSuite is Json {
  name: Name,
  quota: Quota,
  min_shared_per_family: MinShared,
  families: List<NewFamily>,
}

fn NewSetup.keyed(self) -> Setup {
  Setup { robot: @robot.key, object: @object.key, pose: @pose.key }
}

fn NewFamily.keyed(self) -> Family {
  Family { name: @name, setups: @setups.map(setup => setup.keyed()) }
}

fn NewSuite.check(self) {
  error.check(1 <= @families.size <= max_families, "a suite has 1 to {max_families} families")
  error.check(
    @families.sum(family => family.setups.size) <= max_setups,
    "a suite has at most {max_setups} setups",
  )

  var family_keys = Set<Text>(), setups = Set<Setup>()
  for at, family in @families {
    error.check(family_keys.add(names.key(family.name)), "families[{at}] repeats a family's name")
    error.check(
      family.setups.size >= @min_shared_per_family,
      "families[{at}] has fewer setups than min_shared_per_family, so no pair could get a verdict",
    )

    // A setup that was listed twice would give its trials twice the weight.
    for index, setup in family.setups {
      error.check(
        setups.add(setup.keyed()),
        "families[{at}].setups[{index}] is already in the suite",
      )
    }
  }
}

fn add_suite(supervisor: Supervisor, edit tx: Tx, new: NewSuite) -> Created<Summary> {
  new.check()
  added = tx.execute_one<Summary>("""
    insert into {access.all_suites(supervisor)} (name, name_key, quota, min_shared_per_family)
    values ({new.name}, {names.key(new.name)}, {new.quota}, {new.min_shared_per_family})
    on conflict (name_key) do nothing returning *
    """)
    else fail error.conflict("a suite has that name", code: "name_taken")

  listings = layout.listings_of(added.id.value, new.families.map(family => family.keyed()))
  _ = tx.insert_all(access.all_suite_setups(supervisor), listings)
  Created(added)
}

fn list_suites(_: Member, paging: owned.Wanted<100>) -> Page<Summary> {
  db.page<Summary>(access.suites(), "id", paging.page())
}

fn show_suite(_: Member, edit tx: Tx, id: Int) -> Suite { load(edit tx, id) }

// Fails with 404 if there's no such suite.
pub fn load(edit tx: Tx, id: Int) -> Suite {
  summary = error.found(tx.find<Summary>(access.suites(), id))
  listings =
    tx.all<Listing>("select * from {access.suite_setups()} where suite_id = {id} order by position")

  Suite {
    id,
    name: summary.name,
    quota: summary.quota,
    min_shared_per_family: summary.min_shared_per_family,
    families: layout.families_of(listings),
  }
}

pub fn any_lists(edit tx: Tx, setup: Setup) -> Bool {
  listing = tx.one<Int>("""
    select suite_id from {access.suite_setups()}
    where robot = {setup.robot} and object = {setup.object} and pose = {setup.pose} limit 1
    """)

  listing is not none
}
