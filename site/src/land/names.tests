import shading { vec2 }

test "names are never used twice" {
  var sites = List<Site>()
  for _ in 0..20 { sites.push(Site(unused(sites, :town), :town, vec2(0, 0))) }

  expect Set.of(sites.map(site => site.name)).size == 20
  expect sites[0].name == "Ashby" and sites[8].name == "Ashby 2"
}
