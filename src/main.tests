// Runs the real main on a simulated machine, for the tests in src/commands/.
import server/scenarios { CommandResult, run_command }

pub fn with_tool(scene: fn()) { scenarios.run(main, autostart: false, scene) }

pub fn with_archive(scene: fn()) {
  with_tool(() => {
    expect run_command("init news") == CommandResult {}
    scene()
  })
}

// Three unrelated articles, which are S1 to S3.
pub fn with_three_stories(scene: fn()) {
  with_archive(() => {
    _ = added([
      line("1", "a", "حريق ناقلة ميناء"),
      line("1", "b", "بقعة زيت شاطئ"),
      line("1", "c", "معرض كتاب دولي"),
    ])
    scene()
  })
}

// Run 2 merges S2 into S1, and run 3 moves the article that S1 began as to a new story, S4.
pub fn with_mistaken_move(scene: fn()) {
  with_three_stories(() => {
    _ = printed("merge news S1 S2")
    _ = printed("move news a 1")
    scene()
  })
}

// A line of a batch. The simulated clock is later than its date.
pub fn line(
  id: Str,
  outlet: Str,
  headline: Str,
  published: Str = "2020-01-05T08:00:00+04:00",
  body: Str? = none,
) -> Text {
  var fields = json.object().put("id", id).put("outlet", outlet).put("published", published)
  if body is some(text) { fields = fields.put("body", text) }
  "{fields.put("headline", headline).finish()}\n"
}

// A line that's published at that time on 14 December 2026, in Dubai.
pub fn line_at(clock: Str, id: Str, outlet: Str, headline: Str, body: Str) -> Text {
  line(id, outlet, headline, "2026-12-14T{clock}:00+04:00", body)
}

// Files the lines as one batch, and returns the report.
pub fn added(lines: [Text]) -> Text {
  outcome = run_command("add news", input: lines.join(""))
  expect outcome.exit_code == 0 and outcome.stderr == ""
  outcome.stdout
}

pub fn printed(command: Str) -> Text {
  outcome = run_command(command)
  expect outcome.exit_code == 0 and outcome.stderr == ""
  outcome.stdout
}

pub fn refusal(exit_code: u8, message: Str) -> CommandResult {
  CommandResult { exit_code, stderr: "threads: {message}\n" }
}
