// A bar for each month's average day, beside the month's exact totals.
import markup
import ./calendar { whole_year }
import ./light { Light }
import ./palette
import ./side_column { left, right }
import ./survey { Tally }
import ./svg { Pixel }
import ./time_text { hours_and_minutes }
import ./year { MonthSurvey, Year }

const top = 136.0
const first_row = top + 78.0
const row_height = 25.0
pub const bottom = first_row + 13.0 * row_height

const bar_left = left + 40.0
const bar_width = 260.0

// The right edges of the columns of figures.
const per_day_column = 1346.0
const total_columns = [1422.0, 1488.0, 1554.0, right]

pub fn draw(year: Year) -> Html {
  hours = scale_hours(year)
  var parts: List<Html> = [draw_heading(), draw_scale(hours)]
  for index, found in year.months {
    y = first_row + F64(index) * row_height
    parts.push(draw_row(found.month.short_title(), found.tally(), found.days.size, hours, y))
  }

  rule = bottom - 1.5 * row_height + 3.0
  parts.push(svg.path("rule", [Pixel { x: left, y: rule }, Pixel { x: right, y: rule }]))
  days = year.months.sum(found => found.days.size)
  parts.push(draw_row("Year", year.tally(whole_year), days, hours, bottom - row_height + 6.0))
  "{parts}"
}

// The scale ends at the first multiple of 4 hours that holds every month's average day.
fn scale_hours(year: Year) -> Int {
  4 * (year.months.map(steps_needed).max() else panic("a year has months"))
}

fn steps_needed(found: MonthSurvey) -> Int { found.tally().total().ceil_div(240 * found.days.size) }

fn draw_heading() -> Html {
  var parts: List<Html> = [svg.text("heading", left, top, "Direct light, month by month")]
  for index, light in Light.all {
    x = right - 300.0 + 104.0 * F64(index)
    parts.push(svg.bar(light.name, x, top - 3.0, 26.0, 10.0))
    parts.push(palette.draw_stroke(light, [
      Pixel { x, y: top + 8.0 },
      Pixel { x: x + 26.0, y: top + 8.0 },
    ]))
    parts.push(svg.text("", x + 32.0, top, light.name))
  }

  y = top + 36.0
  parts.push(svg.text("quiet", bar_left, y, "An average day"))
  parts.push(svg.text("quiet end", per_day_column, y, "Sunny"))
  parts.push(svg.text("quiet end", per_day_column, y + 17.0, "per day"))
  parts.push(svg.text("quiet end", right, y, "Totals, in hours and minutes"))
  for index, title in ["Sunny", "Dappled", "Shaded", "Daylight"] {
    parts.push(svg.text("quiet end", total_columns[index], y + 17.0, title))
  }

  "{parts}"
}

fn draw_scale(hours: Int) -> Html {
  var parts = List<Html>()
  for hour in 0..=hours by 2 {
    x = bar_left + bar_width * F64(hour) / F64(hours)
    parts.push(svg.path("grid", [Pixel { x, y: first_row - 15.0 }, Pixel { x, y: bottom - 6.0 }]))
    if hour % 4 == 0 {
      parts.push(svg.text("degrees middle", x, first_row - 23.0, "{hour} h"))
    }
  }

  "{parts}"
}

fn draw_row(title: Str, tally: Tally, days: Int, hours: Int, y: F64) -> Html {
  var parts: List<Html> = [svg.text("strong", left, y, title)], x = bar_left
  totals = [tally.sunny, tally.dappled, tally.shaded, tally.total()]
  for index, light in Light.all {
    width = bar_width * F64(totals[index]) / F64(days * hours * 60)
    if totals[index] > 0 { parts.push(svg.bar(light.name, x, y, width, 17.0)) }
    x += width
  }

  per_day = (2 * tally.sunny + days) / (2 * days)
  parts.push(svg.text("strong end", per_day_column, y, hours_and_minutes(per_day)))
  for index, minutes in totals {
    class = if minutes == 0 { "faint end" } else { "end" }
    parts.push(svg.text(class, total_columns[index], y, hours_and_minutes(minutes)))
  }

  "{parts}"
}
