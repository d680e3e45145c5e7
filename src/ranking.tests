import ./reading { words_in }

const sunless = Tally { shaded: 1000 }
const small = Credit { more_sun: 61 }
const large = Credit { more_sun: 125, less_shade: 70 }

fn walls(count: Size) -> List<Obstacle> {
  List.filled_by(count, index => Obstacle {
    name: "Wall {index + 1}",
    kind: :wall,
    shape: :panels([]),
  })
}

fn headline(credits: [Credit], tally: Tally = sunless) -> Text {
  verdict(walls(credits.size), credits, tally, :year).headline
}

test "the biggest taker is named, with what removing it would restore" {
  expect verdict(walls(2), [small, large], sunless, :year) == Verdict {
    headline: "Wall 2 takes away the most light",
    detail: "Without it, a year would have 2 h 5 min more sun, and 1 h 10 min less full shade.",
  }
}

test "a tie is called a tie" {
  expect headline([large, small, large]) == "Wall 1 and Wall 3 tie for taking the most light"
  expect headline([large, large, large]) == "Wall 1 and 2 others tie for taking the most light"
}

test "no obstacle is named if removing it would restore nothing" {
  expect headline([Credit {}, Credit {}]) == "No single obstacle is to blame"
  expect headline([Credit {}, Credit {}], Tally { dappled: 5 }) == "No single obstacle is to blame"
  expect headline([Credit {}], Tally { sunny: 5 }) == "Nothing takes any light away"
  expect headline([], Tally { sunny: 5 }) == "Nothing takes any light away"
}

test "the list starts with the biggest taker, and keeps each obstacle's number" {
  words = words_in(draw(walls(2), [small, large], sunless, :year).text()).join("|")
  expect words.contains("|2|Wall 2|1:37|2:05|1:10|1|Wall 1|0:30|1:01|0:00|")
}

test "a season's wording never speaks of a year" {
  (credits, tally) = each<(List<Credit>, Tally)>(
    ([small, large], sunless),
    ([large, large], sunless),
    ([Credit {}, Credit {}], sunless),
    ([Credit {}, Credit {}], Tally { sunny: 5 }),
  )

  words = words_in(draw(walls(2), credits, tally, :season).text())
  expect words[0].ends_with(" in the season")
  expect words.has("What the season would gain if it alone were removed")
  expect not words.any(line => line.contains("year"))
}

test "a season of polar night isn't called sunny" {
  expect verdict(walls(1), [Credit {}], Tally {}, :season) == Verdict {
    headline: "Nothing takes any light away in the season",
    detail: "The sun never rises in the season.",
  }
}
