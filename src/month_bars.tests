import ./svg_words { words_in }
import ./garden { Garden }

test "a row stacks its bars to scale, and gives the exact totals" {
  row = draw_row("Apr", Tally { sunny: 7215, dappled: 3585, shaded: 10_800 }, 30, 12, 100.0).text()
  expect words_in(row) == ["Apr", "4:01", "120:15", "59:45", "180:00", "360:00"]
  expect row.contains("class='sunny' x='1020' y='91.5' width='86.8'")
  expect row.contains("class='dappled' x='1106.8' y='91.5' width='43.2'")
  expect row.contains("class='shaded' x='1150' y='91.5' width='130'")
}

test "a month of polar night has no bar" {
  expect not draw_row("Dec", Tally {}, 31, 24, 100.0).text().contains("<rect")
}

test "the scale fits the longest days" {
  (latitude, hours) = each((0.0, 12), (-40.0, 16), (51.5, 20), (90.0, 24))
  expect scale_hours(year.survey_year(Garden("", latitude, []))) == hours
}
