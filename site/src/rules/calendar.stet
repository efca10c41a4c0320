// The calendar's months, and their places in a plan that can begin with any of them.

pub table Month | label: Str {
  january       | "January"
  february      | "February"
  march         | "March"
  april         | "April"
  may           | "May"
  june          | "June"
  july          | "July"
  august        | "August"
  september     | "September"
  october       | "October"
  november      | "November"
  december      | "December"
}

// How many months after the plan's first a month comes.
pub type Place = Int where 0 <= it < 12

pub fn Month.after(self, months: Place) -> Month {
  claim Int(result) == Int(self) + months or Int(result) == Int(self) + months - 12

  Month.all[(Int(self) + months) % 12]
}

pub fn Month.place_from(self, first: Month) -> Place {
  claim first.after(result) == self

  (Int(self) - Int(first)).floor_mod(12)
}

expect Month.october.after(3) == :january and Month.january.place_from(:october) == 3
expect Month.october.after(0) == :october and Month.september.place_from(:october) == 11
