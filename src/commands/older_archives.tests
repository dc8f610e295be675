// Archives that earlier versions saved.
import json
import server/scenarios { run_command, write_file }
import ../fixtures { ghana, with_plain_prefixes, without_wordings }
import ../main { added, line, with_tool }
import ../report { Summary }
import ./news { flash, flash_in_full, japan }

test "an older archive goes on stemming words as it did, so its stories still grow" with scenarios {
  with_tool(() => {
    write_file("news", with_plain_prefixes)
    expect added([line("1", "b", "إخماد الحريق في الناقلة خارج الميناء")])
      .contains("S1: 2 articles")
    expect added([line("1", "c", "سحب الناقلة إلى الميناء بعد الحريق")]).contains("S1: 3 articles")
  })
}

test "an older archive opens, and both rules work in it" with scenarios {
  with_tool(() => {
    write_file("news", without_wordings)
    expect run_command("story news S1").stdout.starts_with("S1: 1 article, 1 independent source\n")

    august = "2025-08-11T19:00:00+04:00"
    _ = added([
      line("1", "a", "زلزال بقوة 7 درجات يضرب اليابان", august, japan),
      line("2", "a", "تهنئة", august, ghana),
      line("3", "a", "عاصفة", august, flash_in_full),
    ])

    _ = added([line("1", "b", "عاجل", august, flash)])
    stories = json.decode<List<Summary>>(run_command("stories news --all --json").stdout)
    expect stories.map(story => "{story.story}: {story.articles} from {story.sources}")
      == ["S1: 1 from 1", "S2: 2 from 1", "S3: 1 from 1", "S4: 2 from 1"]
  })
}
