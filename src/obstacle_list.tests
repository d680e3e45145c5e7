import ./light { Obstacle }
import ./svg_words { words_in }

const sunless = Tally { shaded: 1000 }
const small = Credit { more_sun: 61 }
const large = Credit { more_sun: 125, less_shade: 70 }

fn wall_names(count: Size) -> List<Text> { List.filled_by(count, index => "Wall {index + 1}") }

fn by_name(pieces: [(Text, Kind)]) -> Garden {
  obstacles = pieces.map(((name, kind)) => Obstacle { name, kind, shape: :panels([]) })
  Garden("", 0.0, obstacles).by_name()
}

fn walls(count: Size) -> Garden { by_name(wall_names(count).map(name => (name, Kind.wall))) }

fn headline(credits: [Credit], tally: Tally = sunless) -> Text {
  verdict(wall_names(credits.size), credits, tally, :year).headline
}

test "the biggest taker is named, with what removing it would restore" {
  expect verdict(wall_names(2), [small, large], sunless, :year) == Verdict {
    headline: "Wall 2 takes away the most light",
    detail: "Without it, a year would have 2 h 5 min more sun, and 1 h 10 min less full shade.",
  }
}

test "a tie is called a tie" {
  expect headline([large, small, large]) == "Wall 1 and Wall 3 tie for taking the most light"
  expect headline([large, large, large]) == "Wall 1 and 2 others tie for taking the most light"
}

test "no obstacle is named if removing it would restore nothing" {
  expect headline([Credit {}, Credit {}]) == "No single obstacle is to blame"
  expect headline([Credit {}, Credit {}], Tally { dappled: 5 }) == "No single obstacle is to blame"
  expect headline([Credit {}], Tally { sunny: 5 }) == "Nothing takes any light away"
  expect headline([], Tally { sunny: 5 }) == "Nothing takes any light away"
}

test "the list starts with the biggest taker, and keeps each obstacle's number" {
  words = words_in(draw(walls(2), [small, large], sunless, :year).text()).join("|")
  expect words.contains("|2|Wall 2|1:37|2:05|1:10|1|Wall 1|0:30|1:01|0:00|")
}

test "a season's wording never speaks of a year" {
  (credits, tally) = each<(List<Credit>, Tally)>(
    ([small, large], sunless),
    ([large, large], sunless),
    ([Credit {}, Credit {}], sunless),
    ([Credit {}, Credit {}], Tally { sunny: 5 }),
  )

  words = words_in(draw(walls(2), credits, tally, :season).text())
  expect words[0].ends_with(" in the season")
  expect words.has("What the season would gain if it alone were removed")
  expect not words.any(word => word.contains("year"))
}

test "a season of polar night isn't called sunny" {
  expect verdict(wall_names(1), [Credit {}], Tally {}, :season) == Verdict {
    headline: "Nothing takes any light away in the season",
    detail: "The sun never rises in the season.",
  }
}

test "the headline and the list go by groups, and a later obstacle keeps its number" {
  plan = by_name([("Fence", :wall), ("Fence", :wall), ("Shed", :building)])
  words = words_in(draw(plan, [small, large], sunless, :year).text()).join("|")
  expect words.starts_with("Shed takes away the most light|")
  expect words.contains("|Less shade|3|Shed|1:37|2:05|1:10|1|Fence|0:30|1:01|0:00|Light counts")
  expect words_in(draw(plan, [large, large], sunless, :year).text())[0]
    == "Fence and Shed tie for taking the most light"
}

fn row_for(kinds: [Kind]) -> Text {
  draw_row_heading(by_name(kinds.map(kind => ("Hedge", kind))), 0, 0.0).text()
}

const beech = Kind.tree([:may, :jun])

test "a group shows months in leaf if all its pieces have the same ones, in any order" {
  row = row_for([beech, :tree([:jun, :may]), beech])
  expect (row.count("class='leaf deciduous'"), row.count("class='bare'")) == (2, 10)
  expect row_for([:tree([]), :tree([])]).count("class='bare'") == 12
}

test "a group of unlike pieces has its first piece's colour, and no months in leaf" {
  (kinds, colour) = each<(List<Kind>, Text)>(
    ([beech, beech, :tree([:may])], "deciduous"),
    ([beech, :tree([:may, :jul])], "deciduous"),
    ([beech, :tree(Month.all)], "deciduous"),
    ([:tree(Month.all), :building], "evergreen"),
    ([:wall, beech], "wall"),
  )

  row = row_for(kinds)
  expect row.contains("class='badge {colour}'")
  expect not row.contains("class='leaf") and not row.contains("class='bare'")
}
