// The official suites. A suite can't be changed once it's defined, so its results only move when a
// trial is logged or voided.
import error
import json { Json }
import sql { Row }
import server/db { Page, Tx }
import server/http { Created }
import server/owned
import server/row_ids { Id }
import server/verbs { Verbs }
import ./access { Member, Suites, Supervisor }
import ./names { Name }

pub fn add_routes(edit router: http.Router<Text>) {
  router.with(http.Options { max_body: 8 << 20, cpu: 2s }, group => {
    group.change("POST /suites", add_suite)
  })

  router.read("GET /suites", list_suites)
  router.query("GET /suites/:id", show_suite)
}

const max_families = 50
const max_setups = 2000

pub type Quota = Int where 1 <= it <= 100
pub type MinShared = Int where 1 <= it <= max_setups

// Each of these is a name's key, as it is in a trial.
pub data Setup is Json, Row { robot: Text, object: Text, pose: Text }
pub data Family is Json { name: Text, setups: List<Setup> }

pub data Suite is Json {
  id: Int,
  name: Text,
  quota: Quota,                      // How many of a version's attempts count at each setup.
  min_shared_per_family: MinShared,  // How many setups of every family a verdict needs.
  families: List<Family>,
}

data Summary is Json, Row {
  id: Id<Suites>,
  name: Text,
  quota: Quota,
  min_shared_per_family: MinShared,
}

// A row of suite_setup. A family's setups have consecutive positions.
data Listing is Row { suite_id: Int, position: Int, family: Text, setup: Setup }

data NewSetup is Json { robot: Name, object: Name, pose: Name }
data NewFamily is Json { name: Name, setups: List<NewSetup> }

data NewSuite is Json {
  name: Name,
  quota: Quota,
  min_shared_per_family: MinShared,
  families: List<NewFamily>,
}

fn NewSetup.keyed(self) -> Setup {
  Setup { robot: names.key(@robot), object: names.key(@object), pose: names.key(@pose) }
}

fn NewSuite.check(self) {
  error.check(1 <= @families.size <= max_families, "a suite has 1 to {max_families} families")
  error.check(
    @families.sum(family => family.setups.size) <= max_setups,
    "a suite has at most {max_setups} setups",
  )

  var family_keys = Set<Text>(), setups = Set<Setup>()
  for at, family in @families {
    error.check(family_keys.add(names.key(family.name)), "families[{at}] repeats a family's name")
    error.check(
      family.setups.size >= @min_shared_per_family,
      "families[{at}] has fewer setups than min_shared_per_family, so no pair could get a verdict",
    )

    // A setup that was listed twice would give its trials twice the weight.
    for index, setup in family.setups {
      error.check(
        setups.add(setup.keyed()),
        "families[{at}].setups[{index}] is already in the suite",
      )
    }
  }
}

fn add_suite(supervisor: Supervisor, edit tx: Tx, new: NewSuite) -> Created<Summary> {
  new.check()
  added = tx.execute_one<Summary>("""
    insert into {access.all_suites(supervisor)} (name, name_key, quota, min_shared_per_family)
    values ({new.name}, {names.key(new.name)}, {new.quota}, {new.min_shared_per_family})
    on conflict (name_key) do nothing returning *
    """)
    else fail error.conflict("a suite has that name", code: "name_taken")

  var listings = List<Listing>()
  for family in new.families {
    for setup in family.setups {
      listings.push(Listing {
        suite_id: added.id.value,
        position: listings.size,
        family: family.name,
        setup: setup.keyed(),
      })
    }
  }

  _ = tx.insert_all(access.all_suite_setups(supervisor), listings)
  Created(added)
}

fn list_suites(_: Member, paging: owned.Wanted<100>) -> Page<Summary> {
  db.page<Summary>(access.suites(), "id", paging.page())
}

fn show_suite(_: Member, edit tx: Tx, id: Int) -> Suite { load(edit tx, id) }

// Fails with 404 if there's no such suite.
pub fn load(edit tx: Tx, id: Int) -> Suite {
  summary = error.found(tx.find<Summary>(access.suites(), id))
  listings =
    tx.all<Listing>("select * from {access.suite_setups()} where suite_id = {id} order by position")

  var families = List<Family>()
  for run in listings.chunks_by(listing => listing.family[..]) {
    families.push(Family { name: run[0].family, setups: run.map(listing => listing.setup) })
  }

  Suite {
    id,
    name: summary.name,
    quota: summary.quota,
    min_shared_per_family: summary.min_shared_per_family,
    families,
  }
}
