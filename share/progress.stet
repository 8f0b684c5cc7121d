// Whether an introduction is open, or else how it ended.
pub table Progress | label: Str  | tone: Literal {
  open             | "Open"      | "primary"
  arranged         | "Arranged"  | "success"
  passed           | "Passed"    | ""
  withdrawn        | "Withdrawn" | ""
  lapsed           | "Lapsed"    | "warning"
}
