// How the chart shows one bar of one part. `try_again` has had its music changed since it was
// marked.
pub table Shade | title: Str {
  awkward       | "Awkward"
  comfortable   | "Comfortable"
  idle          | "Idle"
  try_again     | "Try again"
  unmarked      | "Not marked"
}
