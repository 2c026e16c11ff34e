import ./works { Works }

test "a site's dam holds the lake that the surveyor saw" {
  terrain = Terrain(1)
  sites = find_sites(terrain)
  expect sites.size > 20
  for site in sites {
    works = Works(terrain, [], Design { dam_a: site.dam })
    expect works.lakes.any(
      lake => lake.level == site.lake.level and lake.covers(site.deepest.cell())
    )
  }
}

test "the surveyor's first choice can run" {
  terrain = Terrain(each(1, 2, 3))
  designs = propose(terrain, find_sites(terrain))
  expect Works(terrain, [], designs[0]).verdict() is :ready(_)
}
