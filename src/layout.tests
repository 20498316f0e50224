import random
import ./model

test "regions follow the header, in order, and never overlap" (seed: Int, header_size: u16) {
  var rng = random.new(seed), end = Int(header_size)
  plan = model.random_plan(edit rng)
  for region in regions(plan, header_size) {
    expect end <= region.start and region.start % block_size == 0
    expect region.slot(0) < region.slot(1) and region.slot(2) == region.journal_start
    expect region.journal_start < region.name_tags
    expect region.name_tags + plan.sites.size == region.presence
    end = region.presence + 1
  }
}
