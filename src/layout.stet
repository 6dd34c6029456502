// Where each setup is in a suite. The database has one row for each, with its *position*, which
// counts from 0 through all of the families in order.
import json { Json }
import sql { Row }

// Each of these is a name's key, as it is in a trial.
pub data Setup is Json, Row { robot: Text, object: Text, pose: Text }
pub data Family is Json { name: Text, setups: List<Setup> }

// A row of suite_setup.
pub data Listing is Row { suite_id: Int, position: Int, family: Text, setup: Setup }

// The position of a family's first setup.
pub spec fn start_of(families: [Family], family: Int) -> Int {
  claim result >= 0

  if 0 < family <= families.size {
    start_of(families, family - 1) + families[family - 1].setups.size
  } else {
    0
  }
}

// Each setup has one row, with its family's name and its position, and there are no other rows.
spec fn are_listed(families: [Family], listings: [Listing]) -> Bool {
  listings.size == start_of(families, families.size)
    and every at in 0..families.size { is_listed(families[at], start_of(families, at), listings) }
}

spec fn is_listed(family: Family, start: Int, listings: [Listing]) -> Bool {
  0 <= start and start + family.setups.size <= listings.size and every at in 0..family.setups.size {
    listings[start + at].position == start + at
      and listings[start + at].family == family.name
      and listings[start + at].setup == family.setups[at]
  }
}

pub fn listings_of(suite_id: Int, families: [Family]) -> List<Listing> {
  claim are_listed(families, result)
  claim every listing in result { listing.suite_id == suite_id }

  var listings = List<Listing>()
  for family in families {
    start = listings.size
    listings.append(List.filled_by(family.setups.size, index => {
      Listing {
        suite_id,
        position: start + index,
        family: family.name,
        setup: family.setups[index],
      }
    }))
  }

  listings
}

pub fn families_of(listings: [Listing]) -> List<Family> {
  // A trial is placed by its setup's position, so a gap would put it at another setup.
  require every at, listing in listings { listing.position == at }

  claim are_listed(result, listings)

  // No family is empty, or split in two.
  claim every family in result { family.setups.size > 0 }
  claim every at in 1..result.size { result[at - 1].name != result[at].name }

  var families = List<Family>(), start = 0
  while start < listings.size {
    invariant if families.last() is some(last) and start < listings.size {
      last.name != listings[start].family
    }

    (name, rest) = (listings[start].family[..], listings[start..])
    size = rest.find_where(listing => listing.family != name) else rest.size
    families.push(Family { name, setups: rest[..size].map(listing => listing.setup) })
    start += size
  }

  families
}
