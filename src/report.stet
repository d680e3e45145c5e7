// Says in plain text how a spot is rated for a season, and what removing each line would do.
import ./calendar { Month, Season, dates_in, dates_in_season }
import ./garden { Garden }
import ./growing { Rating }
import ./light { Light }
import ./spells
import ./time_text { time_of_day }

pub fn write(garden: Garden, season: Season) -> Text {
  // Each line is worded from the true rating of what it names.
  claim before season_line(rating) {
    rating.is_for(garden.latitude, garden.obstacles, dates_in_season(season))
  }

  claim before month_line(month, rating) {
    rating.is_for(garden.latitude, garden.obstacles, dates_in(month))
  }

  // It has the name and number of its first piece, and the rating with all its pieces removed.
  claim before obstacle_line(name, number, piece_count, rating) {
    1 <= number <= garden.obstacles.size and {
      line = garden.lines.line_of[number - 1]
      garden.lines.pieces[line][0] == number - 1
        and name == garden.obstacles[number - 1].name
        and piece_count == garden.lines.pieces[line].size
        and rating.is_for(garden.latitude, garden.without(line), dates_in_season(season))
    }
  }

  found = growing.rate_season(garden, season)
  var text = "{on_one_line(garden.name)}\n{season_line(found.whole.as_is)}"
  for at, month in season.months {
    text.add(month_line(month, found.months[at]))
    text.add(spell_lines(garden, month))
  }

  for line in found.whole.ranked() {
    name = garden.first_piece(line).name
    piece_count = garden.lines.pieces[line].size
    text.add(obstacle_line(name, garden.lines.number(line), piece_count, found.whole.without[line]))
  }

  text
}

fn season_line(rating: Rating) -> Text { "Season: {rating.describe()}\n" }

fn month_line(month: Month, rating: Rating) -> Text {
  "{month.short_title()}: {rating.describe()}\n"
}

fn obstacle_line(name: Str, number: Int, piece_count: Int, rating: Rating) -> Text {
  pieces = if piece_count > 1 { ", {piece_count} pieces" } else { "" }
  "Without {on_one_line(name)} ({number}){pieces}: {rating.describe()}\n"
}

fn spell_lines(garden: Garden, month: Month) -> Text {
  found = spells.on_date(garden, month.sample_date())
  var lines = ""
  for light in [Light.sunny, Light.dappled] {
    times = found
      .filter(spell => spell.light == light)
      .map(spell => "{time_of_day(spell.first)}-{time_of_day(spell.end())}")
    if not times.is_empty() { lines.add("  {light.name} {times.join(" ")}\n") }
  }

  lines
}

fn on_one_line(name: Str) -> Text {
  var line = ""
  for character in name.chars {
    line.push_char(if "{character}".has_controls() { ' ' } else { character })
  }

  line
}

expect on_one_line("a\r\n\tb\u{0}\u{1B}[0m\u{7F}\u{85}\u{9F}") == "a   b  [0m   "
expect on_one_line(" Дуб\u{A0}<&> 🌳\u{200F}") == " Дуб\u{A0}<&> 🌳\u{200F}"
