import ./samples { plan_of, timeline_of }

test "an island dies out when it empties, and is only recolonized if it once had voles" {
  expect timeline_of([3, 1, 2]).turnings() == []
  expect timeline_of([0, 0]).turnings() == []
  expect timeline_of([3, 0, 0, 1]).turnings()
    == [Turning { season: 1, change: :extinction }, Turning { season: 3, change: :recolonization }]
  expect timeline_of([0, 2, 0, 1]).turnings().map(turning => turning.change)
    == [Change.colonization, :extinction, :recolonization]
}

test "the verdict goes only as far as the slowest island" {
  (lasting, failing) = (timeline_of([3, 2, 1]), timeline_of([1, 0, 0]))
  expect verdict(plan_of(seasons: 2), [lasting, failing])
    == "The vole survived to season 2, with 1 vole on 1 of 2 islands."
  expect verdict(plan_of(seasons: 2), [failing, timeline_of([2])])
    == "The vole is alive at season 0 of 2, with 3 voles on 2 of 2 islands."
  expect verdict(plan_of(seasons: 9), [failing, failing])
    == "The vole died out everywhere in season 1."
}

test "the verdict passes over an extinction that a release has since undone" {
  expect verdict(plan_of(seasons: 9), [timeline_of([3, 0, 0]), timeline_of([0, 0, 2])])
    == "The vole is alive at season 2 of 9, with 2 voles on 1 of 2 islands."
  expect verdict(plan_of(seasons: 4), [timeline_of([3, 0, 2, 0, 0])])
    == "The vole died out everywhere in season 3."
  expect verdict(plan_of(seasons: 4), [timeline_of([0, 0])])
    == "The vole died out everywhere in season 0."

  // The slowest island has yet to finish the season of this release.
  expect verdict(plan_of(seasons: 9), [timeline_of([3, 0]), timeline_of([0, 0, 2])])
    == "The vole died out everywhere in season 1."
}
