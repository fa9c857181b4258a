// Joins names as a sentence would.
pub fn listed(names: [Text]) -> Text {
  if names.size < 2 { return names.join("") }
  "{names[..names.size - 1].join(", ")} and {names[names.size - 1]}"
}

expect listed([]) == ""
expect listed(["tea"]) == "tea"
expect listed(["tea", "toast", "jam"]) == "tea, toast and jam"
