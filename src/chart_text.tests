import ./samples { plan_of, timeline_of }

test "a text chart has a row for each island, and a list of its turnings" {
  expect draw(plan_of(seasons: 5), [
    timeline_of([4, 8, 1, 0, 0, 3]),
    timeline_of([1, 1, 2, 4, 6, 7], "Å"),
  ]) == """
    Holm  █▁×·▃
    Å     ▁▂▄▆▇

    Each column is 1 season. █ full  × died out  · empty

    Holm: died out in 3, recolonized in 5
    The vole survived to season 5, with 10 voles on 2 of 2 islands.

    """
}

test "a long run is squeezed into 80 columns, and a short extinction still shows" {
  var populations: List<Size> = List.filled(801, 8)
  populations[20] = 0
  expect draw(plan_of(seasons: 800), [timeline_of(populations)]).lines()[0]
    == "Holm  █×" + "█".repeat(78)
}
