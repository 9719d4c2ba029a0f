// How the chart shows one bar of one part.
pub table Shade | title: Str {
  awkward       | "Awkward"
  comfortable   | "Comfortable"
  idle          | "Idle"
  unmarked      | "Not marked"
}
