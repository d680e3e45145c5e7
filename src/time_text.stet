// The ways in which minutes are written.

// A length of time, for a column of figures or a rating.
pub fn hours_and_minutes(minutes: Int) -> Text {
  "{(minutes / 60).with_commas()}:{(minutes % 60).zero_pad(2)}"
}

expect hours_and_minutes(5) == "0:05"
expect hours_and_minutes(262_800) == "4,380:00"

// A length of time, for a sentence.
pub fn duration(minutes: Int) -> Text { "{(minutes / 60).with_commas()} h {minutes % 60} min" }

expect duration(60_005) == "1,000 h 5 min"

// The minute is counted from midnight.
pub fn time_of_day(minute: Int) -> Text {
  "{(minute / 60).zero_pad(2)}:{(minute % 60).zero_pad(2)}"
}

expect [0, 545, 1440].map(time_of_day) == ["00:00", "09:05", "24:00"]
