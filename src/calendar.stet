// A typical year, which has 365 days.

pub table Month | title: Str  | days: Int {
  jan           | "January"   | 31
  feb           | "February"  | 28
  mar           | "March"     | 31
  apr           | "April"     | 30
  may           | "May"       | 31
  jun           | "June"      | 30
  jul           | "July"      | 31
  aug           | "August"    | 31
  sep           | "September" | 30
  oct           | "October"   | 31
  nov           | "November"  | 30
  dec           | "December"  | 31
}

pub fn Month.short_title(self) -> Str { @title.first_bytes(3) }

pub data Date { month: Month, day: Int } where 1 <= day <= month.days

// Each date of a month, once and in order.
pub spec fn dates_in(month: Month) -> [Date] {
  claim result.size == month.days
  claim every index, date in result { date.month == month and date.day == index + 1 }
  claim every date: Date {
    result.count_of(date) == if date.month == month { 1 } else { 0 }
  }

  range_list(0, month.days).map(index => Date { month, day: index + 1 })
}

// The dates of these months, in order.
pub spec fn dates_in_months(months: [Month]) -> [Date] {
  claim every date: Date { result.count_of(date) == months.count_of(date.month) }

  last = months.last() else return []
  dates_in_months(months[..months.size - 1]) + dates_in(last)
}

pub fn Month.dates(self) -> List<Date> {
  claim result == dates_in(self)

  List.filled_by(@days, index => Date { month: self, day: index + 1 })
}

// The date that stands for a month, in the chart's arcs and the report's spells. Arcs for the usual
// 21st would lie on one another in pairs, such as April's and August's, though their leaves differ.
// Those for the 15th are all apart, and two are within a week of a solstice.
pub fn Month.sample_date(self) -> Date { Date { month: self, day: 15 } }

// January 1 is day 1.
pub fn Date.day_of_year(self) -> Int { Month.all[..Int(@month)].sum(month => month.days) + @day }

expect Date { month: :jan, day: 1 }.day_of_year() == 1
expect Date { month: :mar, day: 1 }.day_of_year() == 60
expect Date { month: :dec, day: 31 }.day_of_year() == 365

test "the months' dates are the year's 365 days, each once and in order" {
  dates = Month.all.flat_map(month => month.dates())
  expect dates.map(date => date.day_of_year()) == List.filled_by(365, index => index + 1)
}

// Reads a month's full name or its first three letters, in either case.
fn parse_month(text: Str) -> Month? {
  word = text.trim()
  Month.all.first_where(month => {
    word.equals_no_case_ascii(month.title) or word.equals_no_case_ascii(month.name)
  })
}

// Reads months such as "May-Oct" or "Jan, Jun-Aug", in the order written and without repeats. A
// range includes both of its ends, and may run over the new year.
pub fn parse_months(text: Str) -> List<Month>? {
  var chosen = List<Month>()
  for range in text.replace("–", "-").split(',') {
    (start, end) = range.cut('-')
    first = Int(try parse_month(start))
    last = Int(try parse_month(end else start))
    for step in 0..=(last - first).floor_mod(12) {
      chosen.push_unique(Month.all[(first + step) % 12])
    }
  }

  chosen
}

expect parse_months("may-July") == [:may, :jun, :jul]
expect parse_months("Nov – Feb") == [:nov, :dec, :jan, :feb]
expect parse_months("Sep, Mar-Mar, Sep") == [:sep, :mar]
expect parse_months("Jun, May-Jul") == [:jun, :may, :jul]
expect parse_months(each("", "May-", "May-Jun-Jul", "Mai", "5-10", "May,")) is none

test "every range of months is those met on the way from its first to its last" {
  for first in Month.all {
    var met = List<Month>()
    for last in Month.all[Int(first)..] + Month.all[..Int(first)] {
      met.push(last)
      expect parse_months("{first.short_title()}-{last.title}") == met
    }
  }
}

// The months that the user asked about, in her order.
pub data Season { months: List<Month> }
  where months.size > 0 and months.all(month => months.count(each => each == month) == 1)

pub const whole_year = Season { months: Month.all }

// Each date of a season once, and no other.
pub spec fn dates_in_season(season: Season) -> [Date] {
  claim every date: Date {
    result.count_of(date) == if season.months.has(date.month) { 1 } else { 0 }
  }

  dates_in_months(season.months)
}

pub proof fn whole_year_has_every_date() {
  claim dates_in_season(whole_year).size == 365
  claim every date: Date { dates_in_season(whole_year).count_of(date) == 1 }
}

pub Season is FromText {
  misfit = `must be months such as "Oct-Mar" or "Jan, Jun-Aug"`

  fn read(text: Str) -> Season? { Season { months: try parse_months(text) } }
}

// Months that follow one another are written as a range.
pub Season is Shown {
  fn text(self) -> Text {
    var ranges = List<Text>(), first = @months[0]
    for at, month in @months {
      next = @months.get(at + 1)
      if next == Month.all[(Int(month) + 1) % 12] { continue }
      end = if month == first { "" } else { "-{month.short_title()}" }
      ranges.push("{first.short_title()}{end}")
      first = next else break
    }

    ranges.join(", ")
  }
}

expect "{whole_year}" == "Jan-Dec"
expect "{Season { months: [:nov, :dec, :jan, :jun, :may] }}" == "Nov-Jan, Jun, May"

test "a season reads back from its text" (first: Month, more: List<Month>) {
  months = Set.of([first] + more).keys()
  expect parse_months("{Season { months }}") == months
}
