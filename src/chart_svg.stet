// The chart as a picture: a strip for each island, with its population over the seasons.
import markup
import ./plan { Plan }
import ./timeline { Timeline, Turning }

const width = 960
const left = 150   // where season 0 is
const right = 930  // where the last season is
const top = 104
const strip_height = 56  // the height of an island that's full
const strip_pitch = 78

const green = "#2f7d5b"
const red = "#c0392b"
const pale_red = "#fbe3df"
const blue = "#1f66c1"
const gray = "#667079"

// Where one island's strip is drawn. `floor` is the height of no voles.
type Strip { floor: Int, planned_seasons: Int }

fn Strip.x(self, season: Int) -> Text {
  (F64(left) + F64((right - left) * season) / F64(@planned_seasons)).to_fixed(2)
}

pub fn draw(plan: Plan, timelines: [Timeline]) -> Text {
  planned_seasons = plan.seasons
  var strips = List<Html>()
  for index, island in timelines {
    strips.push(
      Strip { floor: top + index * strip_pitch + strip_height, planned_seasons }.draw(island)
    )
  }

  axis = Strip { floor: top + timelines.size * strip_pitch, planned_seasons }
  height = axis.floor + 44
  picture: Html = """
    <svg xmlns="http://www.w3.org/2000/svg" width="{width}" height="{height}" viewBox="0 0 {width} {height}" font-family="sans-serif" font-size="12">
    <rect width="{width}" height="{height}" fill="white"></rect>
    <text x="24" y="38" font-size="19" font-weight="bold">{timeline.verdict(plan, timelines)}</text>
    {legend()}{strips}{axis.draw_axis()}</svg>

    """
  picture.xml()
}

fn legend() -> Html {
  """
    <g transform="translate({left} 72)">
    <rect y="-10" width="18" height="12" fill="{green}"></rect><text x="24">voles, as a share of the island's room</text>
    <rect x="290" y="-10" width="18" height="12" fill="{pale_red}"></rect><text x="314">empty</text>
    {cross("390", -4)}<text x="402">died out</text>
    {arrow("490", -4)}<text x="502">colonized or recolonized</text>
    </g>

    """
}

fn Strip.draw(self, island: Timeline) -> Html {
  var outline = "{@x(0)},{@floor}"
  for season, census in island.seasons {
    rise = F64(strip_height * census.population) / F64(island.room)
    outline.add(" {@x(season)},{(F64(@floor) - rise).to_fixed(1)}")
  }

  outline.add(" {@x(island.seasons.size - 1)},{@floor}")
  name_size = min(14, 200.ceil_div(island.name.char_count()))  // A long name has to fit the margin.
  gaps = empty_spans(island).map(((first, last)) => @draw_gap(first, last))
  marks = island.turnings().map(turning => @draw_mark(turning))
  """
    <text x="{left - 12}" y="{@floor - 28}" text-anchor="end" font-size="{name_size}" font-weight="bold">{island.name}</text>
    <text x="{left - 12}" y="{@floor - 12}" text-anchor="end" fill="{gray}">room for {island.room.with_commas()}</text>
    <rect x="{left}" y="{@floor - strip_height}" width="{right - left}" height="{strip_height}" fill="#f3f5f4"></rect>
    {gaps}<polygon points="{outline}" fill="{green}"></polygon>{marks}

    """
}

// Returns each stretch from a season that ends with no voles to the next that ends with some, or to
// the latest.
fn empty_spans(island: Timeline) -> List<(Int, Int)> {
  var spans = List<(Int, Int)>()
  var empty_since: Int? = if island.seasons[0].population == 0 { 0 } else { none }
  for turning in island.turnings() {
    if empty_since.take() is some(first) {
      spans.push((first, turning.season))
    } else {
      empty_since = turning.season
    }
  }

  if empty_since is some(first) { spans.push((first, island.seasons.size - 1)) }
  spans
}

fn Strip.draw_gap(self, first: Int, last: Int) -> Html {
  (start, end, ceiling) = (@x(first), @x(last), @floor - strip_height)
  "<path d='M{start} {ceiling}H{end}V{@floor}H{start}Z' fill='{pale_red}'></path>"
}

// The two kinds are at different heights, since they're often only a season apart.
fn Strip.draw_mark(self, turning: Turning) -> Html {
  x = @x(turning.season)
  shape = match turning.change {
    :extinction => cross(x, @floor - 12)
    :colonization | :recolonization => arrow(x, @floor + 7)
  }

  "<g><title>{turning.change.verb} in season {turning.season}</title>{shape}</g>"
}

fn cross(x: Str, y: Int) -> Html {
  "<path d='M{x} {y}m-4 -4l8 8m0 -8l-8 8' stroke='{red}' stroke-width='2'></path>"
}

fn arrow(x: Str, y: Int) -> Html { "<path d='M{x} {y}m0 -5l5 9h-10z' fill='{blue}'></path>" }

fn Strip.draw_axis(self) -> Html {
  var ticks = List<Html>()
  for season in 0..=@planned_seasons by tick_step(@planned_seasons) {
    ticks.push("""
      <path d="M{@x(season)} {@floor}v5" stroke="{gray}"></path><text x="{@x(season)}" y="{@floor + 19}">{season}</text>
      """)
  }

  """
    <path d="M{left} {@floor}H{right}" stroke="{gray}"></path>
    <g fill="{gray}" text-anchor="middle">{ticks}<text x="{left - 50}" y="{@floor + 19}">season</text></g>

    """
}

// Returns the smallest round number that divides the axis into at most ten parts.
fn tick_step(seasons: Int) -> Int {
  var power = 1
  loop {
    for factor in [1, 2, 5] {
      if seasons <= 10 * factor * power { return factor * power }
    }

    power *= 10
  }
}
