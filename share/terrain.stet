// What a route has to get over.
pub table Terrain | label: Str {
  river           | "River crossing"
  pass            | "Pass"
  trail           | "Trail"
}
