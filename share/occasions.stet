// The moments of a wedding that a song can be for, in the order of the day.
pub table Occasion | title: Str {
  prelude          | "Prelude"
  processional     | "Processional"
  signing          | "Signing"
  recessional      | "Recessional"
  drinks           | "Drinks"
  dinner           | "Dinner"
  first_dance      | "First dance"
  any_time         | "Any time"
}
