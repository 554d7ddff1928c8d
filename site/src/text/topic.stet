// The page's tabs. A link gives one by its name, and the page shows its label.
pub table Topic | label: Str {
  reduce        | "Reduce"
  compare       | "Compare"
  compose       | "Compose"
  census        | "All reduced forms"
}
