// The command `move`.
import json
import server/scenarios { read_file_bytes, run_command }
import ../main { added, line, printed, refusal, with_archive, with_three_stories }
import ../report { Changes }

const warehouse_fire = """
  سيطرت فرق الدفاع المدني في عجمان على حريق اندلع في مستودع للأثاث بالمنطقة الصناعية دون
  وقوع إصابات، وباشرت عمليات التبريد.
  """

const tower_fire = """
  تمكنت فرق الدفاع المدني بالشارقة من السيطرة على حريق شب في برج سكني بمنطقة النهدة وأسفر عن
  ثلاث إصابات، وأخلت السكان.
  """

const tower_cause = """
  قال الدفاع المدني إن فرقه سيطرت على حريق البرج السكني، وإن السكان عادوا إلى شققهم.
  """

const warehouse_cause = """
  أظهر التحقيق أن حريق مستودع الأثاث بالمنطقة الصناعية في عجمان نجم عن تماس كهربائي.
  """

test "editors part two fires, and put a football match together" with scenarios {
  with_archive(() => {
    expect added([
      line(
        "1",
        "البيان",
        "الدفاع المدني يسيطر على حريق مستودع في عجمان",
        "2026-05-01T09:00:00+04:00",
        warehouse_fire,
      ),
      line(
        "2",
        "الخليج",
        "الدفاع المدني يسيطر على حريق برج في الشارقة",
        "2026-05-01T15:00:00+04:00",
        tower_fire,
      ),
      line(
        "3",
        "الاتحاد",
        "عـــاجل: إخلاءُ برجٍ سكني في النهدة",
        "2026-05-01T15:20:00+04:00",
        tower_fire,
      ),
      line("4", "البيان", "الأهلي يفوز على الوصل في دوري أدنوك", "2026-05-01T16:00:00+04:00", ""),
      line("5", "الرؤية", "العين يفوز على الجزيرة في دوري أدنوك", "2026-05-01T16:10:00+04:00", ""),
      line("6", "الاتحاد", "الوصل يسقط أمام الأهلي", "2026-05-01T16:30:00+04:00", ""),
      line("7", "الخليج", "الزعيم يحسم قمة العاصمة بهدفين", "2026-05-01T16:40:00+04:00", ""),
    ]) == """
      Up to run 1

      NEW
      S1: 3 articles, 2 independent sources
        2026-05-01 09:00 from البيان
          الدفاع المدني يسيطر على حريق مستودع في عجمان
        2026-05-01 15:00 from الخليج
          الدفاع المدني يسيطر على حريق برج في الشارقة
        2026-05-01 15:20 reprint in الاتحاد
          عـــاجل: إخلاءُ برجٍ سكني في النهدة
      S2: 2 articles, 2 independent sources
        2026-05-01 16:00 from البيان
          الأهلي يفوز على الوصل في دوري أدنوك
        2026-05-01 16:10 from الرؤية
          العين يفوز على الجزيرة في دوري أدنوك
      S3: 1 article, 1 independent source
        2026-05-01 16:30 from الاتحاد
          الوصل يسقط أمام الأهلي
      S4: 1 article, 1 independent source
        2026-05-01 16:40 from الخليج
          الزعيم يحسم قمة العاصمة بهدفين

      """

    expect printed("move news الإتحاد 3") == """
      Up to run 2

      NEW
      S5: 2 articles, 1 independent source
        moved from S1: 2026-05-01 15:00 from الخليج
          الدفاع المدني يسيطر على حريق برج في الشارقة
        moved from S1: 2026-05-01 15:20 reprint in الاتحاد
          عـــاجل: إخلاءُ برجٍ سكني في النهدة

      SHRUNK
      S1: 1 article, 1 independent source
        began as
          الدفاع المدني يسيطر على حريق مستودع في عجمان

      """

    expect added([
      line(
        "8",
        "الرؤية",
        "الدفاع المدني: حريق برج النهدة في الشارقة بدأ من شرفة",
        "2026-05-01T18:00:00+04:00",
        tower_cause,
      ),
      line("9", "الوطن", "ثلاث إصابات في حريق بالشارقة", "2026-05-01T18:10:00+04:00", tower_fire),
      line(
        "10",
        "الاتحاد",
        "تماس كهربائي وراء حريق مستودع الأثاث في عجمان",
        "2026-05-01T19:00:00+04:00",
        warehouse_cause,
      ),
    ]) == """
      Up to run 3

      GROWING
      S1: 2 articles, 2 independent sources
        began as
          الدفاع المدني يسيطر على حريق مستودع في عجمان
        2026-05-01 19:00 from الاتحاد
          تماس كهربائي وراء حريق مستودع الأثاث في عجمان
      S5: 4 articles, 2 independent sources
        began as
          الدفاع المدني يسيطر على حريق برج في الشارقة
        2026-05-01 18:00 from الرؤية
          الدفاع المدني: حريق برج النهدة في الشارقة بدأ من شرفة
        2026-05-01 18:10 reprint in الوطن
          ثلاث إصابات في حريق بالشارقة

      """

    expect printed("move news الرؤية 5 --to S4") == """
      Up to run 4

      GROWING
      S4: 2 articles, 2 independent sources
        began as
          الزعيم يحسم قمة العاصمة بهدفين
        moved from S2: 2026-05-01 16:10 from الرؤية
          العين يفوز على الجزيرة في دوري أدنوك

      SHRUNK
      S2: 1 article, 1 independent source
        began as
          الأهلي يفوز على الوصل في دوري أدنوك

      """

    expect printed("merge news S3 S2") == """
      Up to run 5

      MERGED
      S2: 2 articles, 2 independent sources
        began as
          الأهلي يفوز على الوصل في دوري أدنوك
        absorbed S3, which began as
          الوصل يسقط أمام الأهلي

      """

    expect run_command("move news الاتحاد 6 البيان 4")
      == refusal(1, "that would leave the story empty, so use `threads merge` instead")

    expect printed("--ids report news --since 2") == """
      Up to run 5

      NEW
      S5: 4 articles, 2 independent sources
        [2] moved from S1: 2026-05-01 15:00 from الخليج
          الدفاع المدني يسيطر على حريق برج في الشارقة
        [3] moved from S1: 2026-05-01 15:20 reprint in الاتحاد
          عـــاجل: إخلاءُ برجٍ سكني في النهدة
        [8] 2026-05-01 18:00 from الرؤية
          الدفاع المدني: حريق برج النهدة في الشارقة بدأ من شرفة
        [9] 2026-05-01 18:10 reprint in الوطن
          ثلاث إصابات في حريق بالشارقة

      GROWING
      S1: 2 articles, 2 independent sources
        began as
          الدفاع المدني يسيطر على حريق مستودع في عجمان
        [10] 2026-05-01 19:00 from الاتحاد
          تماس كهربائي وراء حريق مستودع الأثاث في عجمان
      S4: 2 articles, 2 independent sources
        began as
          الزعيم يحسم قمة العاصمة بهدفين
        [5] moved from S2: 2026-05-01 16:10 from الرؤية
          العين يفوز على الجزيرة في دوري أدنوك

      MERGED
      S2: 2 articles, 2 independent sources
        began as
          الأهلي يفوز على الوصل في دوري أدنوك
        absorbed S3, which began as
          الوصل يسقط أمام الأهلي

      """
  })
}

test "move changes nothing if it's refused, or the articles are there already" with scenarios {
  with_three_stories(() => {
    _ = printed("merge news S1 S2")
    saved = read_file_bytes("news")
    for arguments in ["a 1 --to S1", "b 1 a 1 --to S2", "c 1 --to S3"] {
      expect printed("move news {arguments}") == "Nothing new.\n"
    }

    for (arguments, message) in [
      ("a 1 b 2", "there's no article 2 from b"),
      ("a 1 --to S4", "there's no story S4"),
      ("a 1 --to 3", "a story's identifier looks like S12"),
      ("a 1 c 1", "the articles are in different stories"),
      ("a 1 c 1 --to S1", "the articles are in different stories"),
      ("a 1 b 1 --to S3", "that would leave the story empty, so use `threads merge` instead"),
    ] {
      expect run_command("move news {arguments}") == refusal(1, message)
    }

    for arguments in ["", "a", "a 1 b", "a 1 b --to S3", "a 1 --to"] {
      expect run_command("move news {arguments}").exit_code == 2
    }

    expect read_file_bytes("news") == saved
  })
}

test "--json has moved_from just where a report covers the move" with scenarios {
  with_three_stories(() => {
    _ = printed("merge news S1 S2")
    moved = printed("move --to S3 news B 1 b 1 --json")
    expect moved.count(`"moved_from"`) == 1 and moved.contains(`,"moved_from":"S1"}`)
    changes = json.decode<Changes>(moved)
    expect (changes.growing + changes.shrunk).map(summary => summary.story) == ["S3", "S1"]
    expect not printed("story news S3 --json").contains("moved_from")
    expect not printed("article news b 1").contains("moved from")
  })
}
