test "a title is split at its first dash between spaces" {
  (logged, artist, title) = each(
    ("Can - Vitamin C", "Can", "Vitamin C"),
    ("Can - Spoon - Live", "Can", "Spoon - Live"),
    ("Can   -   Spoon", "Can", "Spoon"),
    ("Can - - Spoon", "Can", "- Spoon"),
    ("Jay-Z -Encore", "", "Jay-Z -Encore"),
    ("- Spoon", "", "- Spoon"),
    ("Can -", "", "Can -"),
    ("Can – Spoon", "", "Can – Spoon"),
    ("Can\u{a0} - Spoon", "Can\u{a0}", "Spoon"),
  )
  expect Song.of_title(logged) == Song { artist, title }
}

test "it's the printed title that's split and trimmed" {
  (logged, artist, title) = each(
    ("Can\t - Spoon\u{1b}[2J", "Can\u{fffd}", "Spoon\u{fffd}[2J"),
    ("Can\t-\tSpoon", "", "Can\u{fffd}-\u{fffd}Spoon"),
    ("Can \u{200f}- Spoon", "Can", "Spoon"),
    ("Can - \u{200e}", "Can", ""),
    ("\u{200e} Spoon", "", "Spoon"),
  )
  expect Song.of_title(logged) == Song { artist, title }
}
