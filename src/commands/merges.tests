// The command `merge`.
import server/scenarios { CommandResult, read_file_bytes, run_command }
import ../main { added, line, printed, refusal, with_archive, with_three_stories }
import ./news { evening, morning, oil_rises_again }

test "merge keeps the older identifier, is a run, and brings both stories' follow-ups"
    with scenarios {
  with_three_stories(() => {
    stdout = """
      Up to run 2

      MERGED
      S2: 2 articles, 2 independent sources
        began as
          بقعة زيت شاطئ
        absorbed S3, which began as
          معرض كتاب دولي

      """
    expect run_command("merge news {each("S3 S2", "s2 S3")}") == CommandResult { stdout }
    expect run_command("report news") == CommandResult { stdout }
    expect added([line("2", "a", "افتتاح معرض كتاب دولي")])
      .starts_with("Up to run 3\n\nGROWING\nS2: 3 articles")

    // An absorbed story's identifier stands for its successor.
    expect run_command("merge news S3 S1").stdout
      .starts_with("Up to run 4\n\nMERGED\nS1: 4 articles")
  })
}

test "merge changes nothing if the stories are already one, or one is unknown" with scenarios {
  with_three_stories(() => {
    _ = run_command("merge news S2 S3")
    saved = read_file_bytes("news")
    for stories in ["S1 S1", "S3 S2", "S3 S3"] {
      expect run_command("merge news {stories}") == CommandResult { stdout: "Nothing new.\n" }
    }

    expect run_command("merge news S1 S4") == refusal(1, "there's no story S4")
    expect run_command("merge news S4 S4") == refusal(1, "there's no story S4")
    expect run_command("merge news 1 S2") == refusal(1, "a story's identifier looks like S12")
    expect run_command("merge news S1").exit_code == 2
    expect read_file_bytes("news") == saved
  })
}

test "after a merge, a follow-up of the smaller story joins the successor" with scenarios {
  with_archive(() => {
    _ = added([morning.utf8_lossy()])
    _ = added([evening.utf8_lossy()])
    _ = printed("merge news S1 S6")
    expect added([oil_rises_again()]).starts_with("Up to run 4\n\nGROWING\nS1: ")
  })
}
