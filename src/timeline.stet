// An island's history as a count for each season, and the extinctions and recolonizations in it.
import ./history
import ./island { Chapter }
import ./plan { Plan }
import ./snapshot { Snapshot }
import ./world { World }

pub data Census {
  population: Size = 0,  // at the end of the season
  born: Int = 0,
  died: Int = 0,
  left: Int = 0,
  settled: Int = 0,
  drowned: Int = 0,  // on their way here
  turned_away: Int = 0,
}

// Has an entry for each season that's over, from season 0.
pub data Timeline { name: Text, room: Int, seasons: List<Census> = [] }

pub table Change | verb: Str {
  extinction     | "died out"
  colonization   | "colonized"
  recolonization | "recolonized"
}

pub data Turning { season: Int, change: Change }

pub fn read_all(world: World) -> List<Timeline> {
  snapshot = Snapshot.read(world)
  var timelines = world.plan.sites.map(site => Timeline { name: site.name, room: site.room })
  history.each_chapter(world, snapshot, (id, chapter) => timelines[id].add(chapter))

  // An empty island isn't extinct while this season's migrants may still arrive.
  for id, region in snapshot.regions {
    if not region.island.incoming.is_empty() {
      timelines[id].seasons.truncate(region.island.season)
    }
  }

  timelines
}

fn Timeline.add(edit self, chapter: Chapter) {
  // A season's population is the one in its latest chapter, and no other season changes.
  claim @seasons.size == max(old @seasons.size, chapter.season + 1)
  claim @seasons[chapter.season].population == chapter.population
  claim every season, census in old @seasons {
    season == chapter.season or @seasons[season] == census
  }

  @seasons.grow_to(chapter.season + 1, Census {})
  edit census = @seasons[chapter.season]
  census.population = chapter.population
  match chapter.event {
    :ashore(ashore) => {
      census.born += ashore.born.size + ashore.released.size
      census.died += ashore.died.size
      census.left += ashore.left.size
    }
    :landing(_, landing) => {
      census.settled += landing.settled.size
      census.drowned += landing.drowned.size
      census.turned_away += landing.turned_away.size
    }
  }
}

spec fn Timeline.is_occupied(self, season: Int) -> Bool {
  @seasons.get(season) is some(census) and census.population > 0
}

spec fn Timeline.has_turning(self, turning: Turning) -> Bool {
  season = turning.season
  (before, now) = (@is_occupied(season - 1), @is_occupied(season))
  was_ever_occupied = any earlier in 0..season { @is_occupied(earlier) }
  1 <= season < @seasons.size and match turning.change {
    :extinction => before and not now
    :colonization => now and not was_ever_occupied
    :recolonization => now and not before and was_ever_occupied
  }
}

pub fn Timeline.turnings(self) -> List<Turning> {
  claim every turning: Turning { result.has(turning) == @has_turning(turning) }

  var turnings = List<Turning>()
  for season in 1..@seasons.size {
    invariant every turning: Turning {
      turnings.has(turning) == (turning.season < season and @has_turning(turning))
    }

    invariant if turnings.is_empty() {
      every earlier in 0..season { @is_occupied(earlier) == @is_occupied(season - 1) }
    } else {
      any earlier in 0..season { @is_occupied(earlier) }
    }

    (before, now) = (@seasons[season - 1].population, @seasons[season].population)
    if before > 0 and now == 0 {
      turnings.push(Turning { season, change: :extinction })
    } else if before == 0 and now > 0 {
      turnings.push(Turning {
        season,
        change: if turnings.is_empty() { :colonization } else { :recolonization },
      })
    }
  }

  turnings
}

// Answers the ecologist's question, as far as every island has got.
pub fn verdict(plan: Plan, timelines: [Timeline]) -> Text {
  latest =
    (timelines.map(timeline => timeline.seasons.size).min() else panic("a plan has an island")) - 1
  first_stocked = plan.first_stocked()
  if latest < first_stocked {
    return "No voles by season {latest}. The first release is in season {first_stocked}."
  }

  if empty_since(timelines, latest) is some(season) {
    return "The vole died out everywhere in season {season}."
  }

  voles = timelines.sum(timeline => timeline.seasons[latest].population).with_noun("vole", "voles")
  occupied = timelines.count(timeline => timeline.seasons[latest].population > 0)
  when = if latest == plan.seasons {
    "survived to season {latest}"
  } else {
    "is alive at season {latest} of {plan.seasons}"
  }

  "The vole {when}, with {voles} on {occupied.with_commas()} of {timelines.size.with_noun("island", "islands")}."
}

// Returns the season from which every island has been empty, up to the latest. An earlier
// extinction doesn't count, since a release has undone it.
fn empty_since(timelines: [Timeline], latest: Size) -> Int? {
  claim (result is none) == timelines.any(timeline => timeline.is_occupied(latest))
  claim if result is some(first) {
    0 <= first <= latest
      and (first == 0 or timelines.any(timeline => timeline.is_occupied(first - 1)))
      and every season in first..=latest {
        not timelines.any(timeline => timeline.is_occupied(season))
      }
  }

  var first = latest + 1
  while first > 0 and timelines.all(timeline => timeline.seasons[first - 1].population == 0) {
    first -= 1
  }

  if first <= latest { first } else { none }
}
