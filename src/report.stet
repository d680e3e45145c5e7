// Says in plain text how a spot is rated for a season, and what removing each group would do.
import ./calendar { Month, Season, dates_in, dates_in_season }
import ./garden { Garden }
import ./growing { Rating }
import ./light { Light }
import ./spells
import ./time_text { time_of_day }

pub fn write(garden: Garden, season: Season) -> Text {
  // The season, each month and each removal are described from their own true ratings.
  claim before describe_season(rating) {
    rating.is_for(garden.latitude, garden.obstacles, dates_in_season(season))
  }

  claim before describe_month(month, rating) {
    rating.is_for(garden.latitude, garden.obstacles, dates_in(month))
  }

  // A removal has its first piece's name and number, and the rating with all its pieces removed.
  claim before describe_removal(name, number, piece_count, rating) {
    1 <= number <= garden.obstacles.size and {
      group = garden.groups.group_of[number - 1]
      garden.groups.pieces[group][0] == number - 1
        and name == garden.obstacles[number - 1].name
        and piece_count == garden.groups.pieces[group].size
        and rating.is_for(garden.latitude, garden.without(group), dates_in_season(season))
    }
  }

  found = growing.rate_season(garden, season)
  var text = "{blank_controls(garden.name)}\n{describe_season(found.whole.as_is)}"
  for at, month in season.months {
    text.add(describe_month(month, found.months[at]))
    text.add(describe_spells(garden, month))
  }

  for group in found.whole.ranked() {
    name = garden.first_piece(group).name
    piece_count = garden.groups.pieces[group].size
    text.add(
      describe_removal(name, garden.groups.number(group), piece_count, found.whole.without[group])
    )
  }

  text
}

fn describe_season(rating: Rating) -> Text { "Season: {rating.describe()}\n" }

fn describe_month(month: Month, rating: Rating) -> Text {
  "{month.short_title()}: {rating.describe()}\n"
}

fn describe_removal(name: Str, number: Int, piece_count: Int, rating: Rating) -> Text {
  pieces = if piece_count > 1 { ", {piece_count} pieces" } else { "" }
  "Without {blank_controls(name)} ({number}){pieces}: {rating.describe()}\n"
}

fn describe_spells(garden: Garden, month: Month) -> Text {
  found = spells.on_date(garden, month.sample_date())
  var text = ""
  for light in [Light.sunny, Light.dappled] {
    times = found
      .filter(spell => spell.light == light)
      .map(spell => "{time_of_day(spell.first)}-{time_of_day(spell.end())}")
    if not times.is_empty() { text.add("  {light.name} {times.join(" ")}\n") }
  }

  text
}

// Puts a space for each control character, so that a name can't break up the report.
fn blank_controls(name: Str) -> Text {
  var cleaned = ""
  for character in name.chars {
    cleaned.push_char(if "{character}".has_controls() { ' ' } else { character })
  }

  cleaned
}

expect blank_controls("a\r\n\tb\u{0}\u{1B}[0m\u{7F}\u{85}\u{9F}") == "a   b  [0m   "
expect blank_controls(" Дуб\u{A0}<&> 🌳\u{200F}") == " Дуб\u{A0}<&> 🌳\u{200F}"
