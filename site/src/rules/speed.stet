// How fast the city plays.

pub table Speed | title: Str | tick_ms: F64 {
  slow          | "Slow"     | 800.0
  fast          | "Fast"     | 200.0
  express       | "Express"  | 25.0
}
