import ./garden_file
import ./samples { london, screen }
import ./shapes { Panel, Point }

const midsummer = Date { month: :jun, day: 21 }

test "a day's daylight is split where its light changes" {
  suns = sun.daylight(0.0, Date { month: :mar, day: 15 })
  expect find([screen(:wall, 1.0)], :mar, suns) == [
    Spell { light: :shaded, first: 0, size: 360 },
    Spell { light: :sunny, first: 360, size: 360 },
  ]
}

test "spells are timed from midnight, and leave out the night" {
  expect on_date(Garden("", 0.0, []), midsummer) == [Spell { light: :sunny, first: 360, size: 720 }]
  expect on_date(Garden("", -80.0, []), midsummer) == []
}

test "the midnight sun's spells don't join over midnight" {
  from = Point { east: -1.0, north: -1.0 }
  panel = Panel { from, to: Point { ..from, east: 1.0 }, height: 9.0 }
  wall = Obstacle { name: "South wall", kind: :wall, shape: :panels([panel]) }
  expect on_date(Garden("", 90.0, [wall]), midsummer) == [
    Spell { light: :sunny, first: 0, size: 540 },
    Spell { light: :shaded, first: 540, size: 360 },
    Spell { light: :sunny, first: 900, size: 540 },
  ]
}

test "each day's spells add up to its minutes in the year's survey" {
  plan = Garden { ..garden_file.read(london), latitude: each(51.5, -20.0, 69.6, -90.0) }
  for day in year.survey_year(plan).months.flat_map(month => month.days) {
    found = on_date(plan, day.date)
    totals =
      Light.all.map(light => found.filter(spell => spell.light == light).sum(spell => spell.size))
    expect totals == [day.tally.sunny, day.tally.dappled, day.tally.shaded]
  }
}
