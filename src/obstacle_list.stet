// Draws a headline that names the group that takes away the most light, and under it a row for each
// group, with what removing it would restore.
import markup
import unicode
import ./calendar { Month }
import ./garden { Garden }
import ./light { Kind }
import ./month_bars
import ./palette
import ./side_column { left, right }
import ./survey { Credit, Tally, takes_most, worth }
import ./svg { Pixel }
import ./time_text { duration, hours_and_minutes }

const top = month_bars.bottom + 48.0
const first_row = top + 104.0
const row_height = 27.0

const leaves_left = left + 200.0
const leaf_width = 9.0
const bar_left = left + 324.0
const bar_width = 90.0

// The right edges of the columns of figures.
const columns = [right - 156.0, right - 82.0, right]

const notes: List<Text> = [
  "Light counts dappled time as half. Sky that two obstacles both hide stays hidden if only one goes,",
  "so the rows needn't add up to all the light that's lost.",
]

pub fn bottom(row_count: Int) -> F64 { first_row + F64(row_count) * row_height + 26.0 }

// What the figures cover, and the words that say so.
pub table Period | subject: Str | rate: Str       | ending: Str {
  year           | "a year"     | "a year"        | ""
  season         | "the season" | "in the season" | " in the season"
}

data Verdict { headline: Text, detail: Text }

// The names and the credits are in the order of the groups.
fn verdict(names: [Text], credits: [Credit], tally: Tally, period: Period) -> Verdict {
  require names.size == credits.size

  spec biggest = range_list(0, credits.size).filter(index => takes_most(credits, index))

  // The headline names the group that takes the most, and gives that one's credit.
  claim if biggest is [only] {
    result.headline
        == "{unicode.truncate(names[only], 32)} takes away the most light{period.ending}"
      and result.detail
        == "Without it, {period.subject} would have {duration(credits[only].more_sun)} more sun, and {duration(credits[only].less_shade)} less full shade."
  }

  // A tie is called a tie. Two are named, and of more, the first.
  claim if biggest is [one, other] {
    result.headline
      == "{unicode.truncate(names[one], 16)} and {unicode.truncate(names[other], 16)} tie for taking the most light{period.ending}"
  }

  claim if biggest.size > 2 {
    result.headline
      == "{unicode.truncate(names[biggest[0]], 16)} and {biggest.size - 1} others tie for taking the most light{period.ending}"
  }

  // A tie's figure is the light that one of them takes, rounded down.
  claim if biggest.size > 1 {
    result.detail
      == "Removing any one of them would restore {duration(worth(credits[biggest[0]]) / 2)} of light {period.rate}."
  }

  // None is named if no removal would restore anything.
  claim if biggest.is_empty() {
    result.headline
      == if tally.dappled + tally.shaded == 0 {
        "Nothing takes any light away{period.ending}"
      } else {
        "No single obstacle is to blame{period.ending}"
      }
  }

  takers = survey.biggest_takers(credits)
  first = takers.first() else return verdict_without_taker(tally, period)
  credit = credits[first]
  if takers.size == 1 {
    return Verdict {
      headline: "{unicode.truncate(names[first], 32)} takes away the most light{period.ending}",
      detail: "Without it, {period.subject} would have {duration(credit.more_sun)} more sun, and {duration(credit.less_shade)} less full shade.",
    }
  }

  name = unicode.truncate(names[first], 16)
  others = if takers.size == 2 {
    unicode.truncate(names[takers[1]], 16)
  } else {
    "{takers.size - 1} others"
  }

  Verdict {
    headline: "{name} and {others} tie for taking the most light{period.ending}",
    detail: "Removing any one of them would restore {duration(light_minutes(credit))} of light {period.rate}.",
  }
}

fn verdict_without_taker(tally: Tally, period: Period) -> Verdict {
  if tally.sunny == tally.total() {
    reason = if tally.sunny == 0 {
      "The sun never rises"
    } else {
      "The spot is sunny whenever the sun is up"
    }

    Verdict {
      headline: "Nothing takes any light away{period.ending}",
      detail: "{reason}{period.ending}.",
    }
  } else {
    Verdict {
      headline: "No single obstacle is to blame{period.ending}",
      detail: "Whichever one is removed, others still take the same light.",
    }
  }
}

// This rounds down, so that nothing is credited with more than it takes.
fn light_minutes(credit: Credit) -> Int {
  claim if worth(credit) >= 0 { 0 <= worth(credit) - 2 * result <= 1 }

  credit.half_minutes() / 2
}

pub fn draw(garden: Garden, credits: [Credit], tally: Tally, period: Period) -> Html {
  names = List.filled_by(garden.groups.count(), group => garden.first_piece(group).name)
  Verdict { headline, detail } = verdict(names, credits, tally, period)
  var parts: List<Html> = [
    svg.fitted_text("heading", left, top, headline, size: 18.0, room: right - left),
    svg.text("", left, top + 26.0, detail),
  ]
  most = credits.map(credit => credit.half_minutes()).max() else return "{parts}"
  parts.push(draw_column_titles(period))

  var y = first_row
  for group in survey.ranked(credits) {
    parts.push(draw_row_heading(garden, group, y))
    parts.push(draw_credit(credits[group], most, y))
    y += row_height
  }

  for index, note in notes {
    parts.push(svg.text("quiet", left, y + 8.0 + 18.0 * F64(index), note))
  }

  "{parts}"
}

fn draw_column_titles(period: Period) -> Html {
  y = first_row - 26.0
  var parts: List<Html> = [
    svg.text("quiet", left, y, "Obstacle"),
    svg.text("quiet", leaves_left, y - 17.0, "In leaf"),
    svg.text(
      "quiet end",
      right,
      y - 17.0,
      "What {period.subject} would gain if it alone were removed",
    ),
  ]
  for index, month in Month.all {
    x = leaves_left + leaf_width * F64(index) + 4.0
    parts.push(svg.text("degrees middle", x, y, month.title.first_bytes(1)))
  }

  for index, title in ["Light", "More sun", "Less shade"] {
    parts.push(svg.text("quiet end", columns[index], y, title))
  }

  "{parts}"
}

// The start of a row: its number, its name and any months in leaf.
fn draw_row_heading(garden: Garden, group: Int, y: F64) -> Html {
  obstacle = garden.first_piece(group)
  number = garden.groups.number(group)
  colour = palette.colour_class(obstacle.kind)
  width = svg.badge_width(number)
  name = unicode.truncate(obstacle.name, 22)
  name_left = left + width + 8.0
  var parts: List<Html> = [
    svg.badge(colour, Pixel { x: left + width / 2.0, y }, number),
    svg.fitted_text("", name_left, y, name, size: 13.0, room: leaves_left - name_left - 3.0),
  ]
  kinds = garden.groups.pieces[group].map(index => garden.obstacles[index].kind)
  if obstacle.kind is :tree(months_in_leaf)
      and kinds.all(kind => has_leaves(kind, months_in_leaf)) {
    for index, month in Month.all {
      class = if months_in_leaf.has(month) { "leaf {colour}" } else { "bare" }
      parts.push(svg.bar(class, leaves_left + leaf_width * F64(index), y, leaf_width - 1.0, 11.0))
    }
  }

  "<g><title>{obstacle.name}</title>\n{parts}</g>\n"
}

// Whether it's a tree that's in leaf for just these months, in whatever order they were written.
fn has_leaves(kind: Kind, months: [Month]) -> Bool {
  kind is :tree(own) and Set.of(own) == Set.of(months)
}

// `most` is the largest credit, in half minutes.
fn draw_credit(credit: Credit, most: Int, y: F64) -> Html {
  var parts = List<Html>()
  if credit.half_minutes() > 0 {
    class = if credit.half_minutes() == most { "taken most" } else { "taken" }
    parts.push(
      svg.bar(class, bar_left, y, bar_width * F64(credit.half_minutes()) / F64(most), 11.0)
    )
  }

  for index, minutes in [light_minutes(credit), credit.more_sun, credit.less_shade] {
    class = if minutes == 0 { "faint end" } else if index == 0 { "strong end" } else { "end" }
    parts.push(svg.text(class, columns[index], y, hours_and_minutes(minutes)))
  }

  "{parts}"
}
