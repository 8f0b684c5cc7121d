// Whether an introduction is open, or else how it ended.
pub table Progress | label: Str  | tone: Literal {
  open             | "Open"      | "hue-1"
  arranged         | "Arranged"  | "success"
  passed           | "Passed"    | ""
  withdrawn        | "Withdrawn" | ""
  lapsed           | "Lapsed"    | "warning"
}
