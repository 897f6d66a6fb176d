// How far back a price history goes from the latest close.
pub table Period | label: Str | days: Int? {
  month          | "30 days"  | 30
  quarter        | "90 days"  | 90
  year           | "Year"     | 365
  ever           | "All"      | none
}
