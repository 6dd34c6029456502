fn family(name: Str, objects: [Str]) -> Family {
  Family { name, setups: objects.map(object => Setup { robot: "panda", object, pose: "upright" }) }
}

test "a suite's rows are numbered through its families, and read back as they were" {
  families = [family("rigid", ["mug", "bowl"]), family("cloth", ["towel"])]
  listings = listings_of(7, families)
  expect listings.map(row => "{row.position} {row.family} {row.setup.object}")
    == ["0 rigid mug", "1 rigid bowl", "2 cloth towel"]
  expect families_of(listings) == families
}
