// Batches that are sent again, revised or refused.
import server/scenarios { CommandResult, read_file_bytes, run_command, write_file }
import ../main { line, refusal, with_archive }

test "a batch that's sent again changes nothing" with scenarios {
  with_archive(() => {
    write_file("batch", line("1", "a", "حريق ناقلة نفط"))
    expect run_command("add news batch").exit_code == 0
    saved = read_file_bytes("news")

    expect run_command("add news batch").stderr == "threads: skipped 1 article already filed\n"
    expect run_command("add news", input: line("1", "a", "غرق ناقلة نفط")).stderr
      == "threads: kept the first version of revised article 1 from a\n"
    expect read_file_bytes("news") == saved
  })
}

test "an article's first version is kept, though the feed lists its newest first" with scenarios {
  with_archive(() => {
    batch = line("1", "وام", "ارتفاع المصابين إلى خمسة", "2020-01-05T10:00:00+04:00")
      + line("7", "البيان", "إصابة ثلاثة في حريق", "2020-01-05T09:20:00+04:00")
      + line("1", "وام", "إصابة ثلاثة في حريق", "2020-01-05T09:00:00+04:00")
    stdout = """
      Up to run 1

      NEW
      S1: 2 articles, 1 independent source
        2020-01-05 09:00 from وام
          إصابة ثلاثة في حريق
        2020-01-05 09:20 reprint in البيان
          إصابة ثلاثة في حريق

      """
    stderr = "threads: kept the first version of revised article 1 from وام\n"
    expect run_command("add news", input: batch) == CommandResult { stdout, stderr }
  })
}

test "one bad line stops the whole batch" with scenarios {
  with_archive(() => {
    saved = read_file_bytes("news")
    expect run_command("add news", input: line("1", "a", "خبر") + line("2", "a", " "))
      == refusal(1, "line 2: \"headline\": can't be blank\nthreads: nothing was filed")
    expect read_file_bytes("news") == saved
  })
}
