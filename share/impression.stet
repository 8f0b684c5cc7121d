// What a player says of their partner after a hit. It's never about their own level.
pub table Impression | label: Str {
  weaker             | "Weaker"
  even               | "About even"
  stronger           | "Stronger"
}
