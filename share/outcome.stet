// How a game can end.
pub table Outcome | label: Str         | is_win: Bool {
  perfect         | "Perfect election" | true
  stale           | "Stale leader"     | true
  split           | "Split brain"      | false
  called_off      | "Called off"       | false
}
