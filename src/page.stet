// Lays out the whole picture.
import markup
import unicode
import ./calendar { Season, dates_in_season, whole_year }
import ./garden { Garden }
import ./growing
import ./labels
import ./month_bars
import ./obstacle_list { Period }
import ./side_column { left, right }
import ./sky_chart
import ./sun { Latitude }
import ./survey
import ./svg
import ./year { Year }

const style: Html = embed "style.html"
const margin = 40.0
const width = 1660
const chart_bottom = sky_chart.centre.y + sky_chart.radius + 60.0

pub fn draw(garden: Garden, found: Year, season: Season?) -> Text {
  proved require found.is_survey_of(garden)

  // The headline is worded from this garden's true figures for the season, or else for the whole
  // year.
  claim before obstacle_list.verdict(names, credits, tally, period) {
    names.size == garden.groups.count()
      and (every group, name in names {
        name == garden.obstacles[garden.groups.pieces[group][0]].name
      })
      and year.are_earned(credits, garden, dates_in_season(season else whole_year))
      and year.is_counted(tally, garden, dates_in_season(season else whole_year))
      and (period is :year) == (season is none)
  }

  title = svg.text("title", margin, 48.0, unicode.truncate(garden.name, 50))
  subtitle = svg.text("quiet", margin, 80.0, describe(garden.latitude))
  rating: Html = if season is some(chosen) { draw_season(garden, chosen) } else { "" }
  period: Period = if season is none { :year } else { :season }
  months = season else whole_year
  credits = found.credits(months)
  chart: Html = "{sky_chart.draw(garden)}{labels.draw(garden, survey.ranked(credits))}"
  list = obstacle_list.draw(garden, credits, found.tally(months), period)

  // The page grows to list every group.
  height = svg.number(max(chart_bottom, obstacle_list.bottom(garden.groups.count())) + margin)
  page: Html = """
    <svg xmlns='http://www.w3.org/2000/svg' width='{width}' height='{height}' viewBox='0 0 {width} {height}'>
    <title>{garden.name}</title>
    {style}<rect class='paper' width='100%' height='100%'/>
    {title}{subtitle}{rating}{chart}{month_bars.draw(found)}{list}</svg>

    """

  page.xml()
}

// This goes above the monthly bars, and below a title that may be as wide as the page.
fn draw_season(garden: Garden, season: Season) -> Html {
  claim before growing.Rating.describe(rating) {
    rating.is_for(garden.latitude, garden.obstacles, dates_in_season(season))
  }

  rating = growing.rate_season(garden, season).whole.as_is.describe()
  heading =
    svg.fitted_text("heading", left, 76.0, "Season: {season}", size: 18.0, room: right - left)
  detail = "Growing light, with the sun at least {growing.lowest_altitude}° high: {rating}"
  "{heading}{svg.text("", left, 100.0, detail)}"
}

fn describe(latitude: Latitude) -> Text {
  side = if latitude > 0.0 { " N" } else if latitude < 0.0 { " S" } else { "" }
  "Latitude {latitude.abs().round_to(2)}°{side}. The sun's path on the 15th of each month, in solar time."
}

expect describe(-33.8688).starts_with("Latitude 33.87° S.")
expect describe(0.0).starts_with("Latitude 0°.")

test "a name can't add markup, or make the file invalid" {
  plan = Garden("<b>Tom & Jo\u{1}", 0.0, [])
  picture = draw(plan, year.survey_year(plan), none)
  expect picture.contains("<title>&lt;b&gt;Tom &amp; Jo\u{FFFD}</title>")
  expect not picture.contains("<b>")
}
