// The archive's file: what's refused as one, and that each run is saved whole or not at all.
import xxh
import server/scenarios {
  check_all_or_nothing, check_concurrent, read_file_bytes, run_command, write_file,
}
import ../main {
  line, printed, refusal, with_archive, with_mistaken_move, with_three_stories, with_tool,
}

test "an archive is never started by accident, or overwritten" with scenarios {
  with_archive(() => {
    expect run_command("add typo")
      == refusal(2, "there's no such archive, so make one with `threads init`")
    expect run_command("init news").exit_code == 2

    write_file("notes", "hello")
    expect run_command("add notes") == refusal(2, "the file isn't an archive")

    var saved = read_file_bytes("news") else panic("it was made")
    saved[30] ^= 1
    write_file("news", saved)
    expect run_command("add news") == refusal(2, "the archive is damaged")
    expect read_file_bytes("news") == saved
  })
}

test "no command uses an archive that's missing, cut short or unreadable" with scenarios {
  command = each(
    "add news",
    "merge news S1 S2",
    "move news a 1",
    "undo news 1",
    "report news",
    "stories news",
    "story news S1",
    "article news a 1",
  )
  with_tool(() => {
    expect run_command(command)
      == refusal(2, "there's no such archive, so make one with `threads init`")

    write_file("news", "news threads\nabc")
    expect run_command(command) == refusal(2, "the archive is damaged")

    unknown = concat(["news threads\n", xxh.xxh64([0xff]).le_bytes(), [0xff]])
    write_file("news", unknown)
    expect run_command(command)
      == refusal(2, "the archive was saved by another version of this program")
    expect read_file_bytes("news") == unknown
  })
}

fn with_two_batches(scene: fn()) {
  with_archive(() => {
    write_file("first", line("1", "a", "حريق ناقلة نفط") + line("2", "a", "أمطار غزيرة"))
    write_file("second", line("1", "b", "حريق ناقلة نفط") + line("2", "b", "معرض كتاب"))
    scene()
  })
}

test "whatever fails, a batch is filed whole or not at all" with scenarios {
  with_two_batches(() => {
    _ = run_command("add news first")
    check_all_or_nothing("add news second", reads: ["report news --since 1"])
  })
}

test "whatever fails, a merge is saved whole or not at all" with scenarios {
  with_two_batches(() => {
    _ = run_command("add news first")
    check_all_or_nothing("merge news S2 S1", reads: ["report news --since 2", "stories news"])
  })
}

test "whatever fails, a move is saved whole or not at all" with scenarios {
  with_three_stories(() => {
    _ = printed("merge news S1 S2")
    check_all_or_nothing("move news b 1 --to S3", reads: ["report news --since 2", "stories news"])
  })
}

test "whatever fails, an undo is saved whole or not at all" with scenarios {
  with_mistaken_move(() => {
    check_all_or_nothing("undo news 3", reads: ["report news --since 3", "stories news"])
  })
}

table Concurrent | arguments: Str {
  add_first      | "add news first"
  add_second     | "add news second"
  merge          | "merge news S1 S2"
  read           | "stories news"
}

test "two commands at once act as if one ran after the other" with scenarios {
  (first, second) = (each(Concurrent.all), each(Concurrent.all))
  with_two_batches(() => check_concurrent(first.arguments, second.arguments, reads: [
    "report news --since 1",
  ]))
}

test "a move beside another run acts as if one ran after the other" with scenarios {
  other = each("add news batch", "merge news S1 S3", "move news a 1 --to S3", "move news b 1")
  (first, second) = each(("move news b 1", other), (other, "move news b 1"))
  with_three_stories(() => {
    _ = printed("merge news S1 S2")
    write_file("batch", line("2", "d", "بقعة زيت شاطئ"))
    check_concurrent(first, second, reads: ["report news --since 2"])
  })
}

test "an undo beside another run acts as if one ran after the other" with scenarios {
  other = each("add news batch", "merge news S3 S4", "move news b 1 --to S4", "undo news 3")
  (first, second) = each(("undo news 3", other), (other, "undo news 3"))
  with_mistaken_move(() => {
    write_file("batch", line("2", "d", "إخماد حريق ناقلة ميناء"))
    check_concurrent(first, second, reads: ["report news --since 3"])
  })
}
