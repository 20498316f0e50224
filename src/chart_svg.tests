import ./samples { plan_of, timeline_of }

test "the picture has each island's outline and turnings, and escapes its name" {
  picture = draw(plan_of(seasons: 2), [timeline_of([8, 0, 4], "<Holm>")])
  expect picture.contains(`points="150.00,160 150.00,104.0 540.00,160.0 930.00,132.0 930.00,160"`)
  expect picture.contains("<title>died out in season 1</title>")
  expect picture.contains("<title>recolonized in season 2</title>")
  expect picture.contains("&lt;Holm&gt;") and not picture.contains("<Holm>")
}

test "an island is shaded while it's empty" {
  expect empty_spans(timeline_of([1, 2])) == []
  expect empty_spans(timeline_of([0, 0, 1, 0, 1, 0, 0])) == [(0, 2), (3, 4), (5, 6)]
}

expect [1, 10, 11, 160, 100_000].map(tick_step) == [1, 1, 2, 20, 10_000]
