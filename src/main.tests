// Runs the real main on a simulated machine, for the suites in command/. AGENTS.md has a map of all
// the tests.
import server/scenarios { CommandResult }

pub fn with_tool(scene: fn()) {
  scenarios.run(main, autostart: false, files: [("poem.txt", "rain\n\tfalls\n")], scene)
}

pub fn bad_request_result(message: Str) -> CommandResult {
  CommandResult { exit_code: 2, stderr: "poemfit: {message}\n" }
}

// The row of a table of relationships that has this name, as its cells.
pub fn row_named(name: Str, listing: Str) -> List<Text>? {
  row = try listing.lines().first_where(line => line.starts_with("  {name} "))
  row.split_text("  ").filter(cell => not cell.is_empty()).map(cell => Text(cell.trim()))
}
