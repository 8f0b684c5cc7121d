// Whether an agreed result goes into the bands.
pub table Usage | label: Str                | tone: Literal {
  counts        | "Counts"                  | "success"
  replaced      | "Replaced by a later hit" | ""
  set_aside     | "Set aside by the coach"  | "warning"
}
