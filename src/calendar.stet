// A typical year, which has 365 days.

pub table Month | title: Str  | days: Int {
  jan           | "January"   | 31
  feb           | "February"  | 28
  mar           | "March"     | 31
  apr           | "April"     | 30
  may           | "May"       | 31
  jun           | "June"      | 30
  jul           | "July"      | 31
  aug           | "August"    | 31
  sep           | "September" | 30
  oct           | "October"   | 31
  nov           | "November"  | 30
  dec           | "December"  | 31
}

pub fn Month.short_title(self) -> Str { @title.first_bytes(3) }

pub data Date { month: Month, day: Int } where 1 <= day <= month.days

pub fn Month.dates(self) -> List<Date> {
  List.filled_by(@days, index => Date { month: self, day: index + 1 })
}

// January 1 is day 1.
pub fn Date.day_of_year(self) -> Int { Month.all[..Int(@month)].sum(month => month.days) + @day }

expect Date { month: :jan, day: 1 }.day_of_year() == 1
expect Date { month: :mar, day: 1 }.day_of_year() == 60
expect Date { month: :dec, day: 31 }.day_of_year() == 365
