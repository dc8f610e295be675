// Normalizing, and tables of letter variants.
import server/scenarios { CommandResult, run_command, write_file }
import ../main { added, line, refusal, with_archive, with_tool }

test "normalize prints the form that's compared" with scenarios {
  with_tool(() => {
    expect run_command("normalize", input: "الإمـــاراتُ\n")
      == CommandResult { stdout: "الامارات\n" }
    expect run_command("normalize", input: [0xff]) == refusal(1, "the text isn't UTF-8")
    expect run_command("normalize x") == refusal(2, "\"x\": no such file or folder")
  })
}

test "normalize unifies just a given table's letters, and still digits and case" with scenarios {
  with_tool(() => {
    write_file("alef.txt", "ا أ إ آ\n")
    expect run_command("normalize --letters alef.txt", input: "الإمـــاراتُ على مدرسةٍ ٢٤ OPEC\n")
      == CommandResult { stdout: "الامارات على مدرسة 24 opec\n" }
  })
}

test "a table of letters can be given, and is checked" with scenarios {
  with_tool(() => {
    write_file("alef", "ا إ\n")
    expect run_command("normalize --letters alef", input: "إمارة").stdout == "امارة"
    write_file("bad", "ا إ\nه\n")
    expect run_command("init news --letters bad")
      == refusal(1, "bad: line 2: expected a letter and then its variants")
  })
}

test "an archive goes on using the table that it was made with" with scenarios {
  with_archive(() => {
    write_file("alef", "ا إ\n")
    _ = run_command("init strict --letters alef")
    write_file("batch", line("1", "a", "إمارة") + line("1", "b", "امارة") + line("1", "c", "اماره"))
    expect run_command("add news batch").stdout.contains("S1: 3 articles")
    expect run_command("add strict batch").stdout.contains("S1: 2 articles")
  })
}

test "a table may begin its line of alefs with any of them" with scenarios {
  with_tool(() => {
    write_file("alefs", each("ا أ إ آ\n", "أ ا إ آ\n"))
    _ = run_command("init news --letters alefs")
    expect added([
      line("1", "a", "حريق ناقلة نفط"),
      line("1", "b", "إخماد الحريق في الناقلة وتسرب النفط"),
    ]).contains("S1: 2 articles")
  })
}
