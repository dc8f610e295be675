// The command `undo`.
import server/scenarios { read_file_bytes, run_command }
import ../main {
  added, line, printed, refusal, with_archive, with_mistaken_move, with_three_stories,
}
import ./news { evening, lines_of, morning }

const beach_cleanup = """
  شارك مئة متطوع في رفع الزيت عن رمال شاطئ كلباء، ونقلت هيئة البيئة ثلاث سلاحف إلى محمية
  القرم.
  """

const crew_in_court = """
  استمعت النيابة في الفجيرة إلى ربان الناقلة «نجمة الشرق» وبحارتها بشأن حريق غرفة المحركات،
  وبقعة الزيت التي بلغت شاطئ كلباء.
  """

test "an editor takes back a mistyped move, and a batch then merges its two stories"
    with scenarios {
  with_archive(() => {
    expect added(lines_of(morning, [0, 1, 3, 4, 5, 6])) == """
      Up to run 1

      NEW
      S1: 3 articles, 2 independent sources
        2026-12-14 06:10 from صوت المرفأ
          حريق في ناقلة نفط قبالة الفجيرة وإجلاء طاقمها
        2026-12-14 06:25 reprint in أخبار الساحل
          عـــاجل: إنقاذُ 24 بحّاراً من ناقلةٍ مشتعلة
        2026-12-14 07:30 from صدى الكثبان
          بحارة «نجمة الشرق» يروون لحظات الحريق
      S2: 1 article, 1 independent source
        2026-12-14 08:00 from صوت المرفأ
          دبي تبدأ التشغيل التجريبي لخط المترو الجديد
      S3: 1 article, 1 independent source
        2026-12-14 08:45 from نبض المدينة
          بقعة زيت تغلق شاطئ كلباء
      S4: 1 article, 1 independent source
        2026-12-14 09:15 from منبر الواحة
          معرض الشارقة للمخطوطات يفتح أبوابه

      """

    expect printed(`move news "صوت المرفأ" 101 --to S3`) == """
      Up to run 2

      GROWING
      S3: 3 articles, 2 independent sources
        began as
          بقعة زيت تغلق شاطئ كلباء
        moved from S1: 2026-12-14 06:10 from صوت المرفأ
          حريق في ناقلة نفط قبالة الفجيرة وإجلاء طاقمها
        moved from S1: 2026-12-14 06:25 reprint in أخبار الساحل
          عـــاجل: إنقاذُ 24 بحّاراً من ناقلةٍ مشتعلة

      SHRUNK
      S1: 1 article, 1 independent source
        began as
          بحارة «نجمة الشرق» يروون لحظات الحريق

      """

    expect added([
      line(
        "58",
        "منبر الواحة",
        "متطوعون ينظفون شاطئ كلباء من بقعة الزيت",
        "2026-12-14T11:00:00+04:00",
        beach_cleanup,
      ),
    ]) == """
      Up to run 3

      GROWING
      S3: 4 articles, 3 independent sources
        began as
          بقعة زيت تغلق شاطئ كلباء
        2026-12-14 11:00 from منبر الواحة
          متطوعون ينظفون شاطئ كلباء من بقعة الزيت

      """

    expect printed("undo news 2") == """
      Up to run 4

      GROWING
      S1: 3 articles, 2 independent sources
        began as
          حريق في ناقلة نفط قبالة الفجيرة وإجلاء طاقمها
        moved from S3: 2026-12-14 06:10 from صوت المرفأ
          حريق في ناقلة نفط قبالة الفجيرة وإجلاء طاقمها
        moved from S3: 2026-12-14 06:25 reprint in أخبار الساحل
          عـــاجل: إنقاذُ 24 بحّاراً من ناقلةٍ مشتعلة

      SHRUNK
      S3: 2 articles, 2 independent sources
        began as
          بقعة زيت تغلق شاطئ كلباء

      """

    expect printed("undo news 2") == "Nothing new.\n"
    expect run_command("undo news 3")
      == refusal(1, "that run wasn't a move, and only a move can be undone")

    in_court = line(
      "303",
      "نبض المدينة",
      "طاقم ناقلة الفجيرة يمثل أمام النيابة بعد الحريق وتلوث كلباء",
      "2026-12-14T17:00:00+04:00",
      crew_in_court,
    )
    expect added(lines_of(evening, [0, 1, 2]) + [in_court]) == """
      Up to run 5

      MERGED
      S1: 9 articles, 5 independent sources
        began as
          حريق في ناقلة نفط قبالة الفجيرة وإجلاء طاقمها
        absorbed S3, which began as
          بقعة زيت تغلق شاطئ كلباء
        2026-12-14 14:00 from أخبار الساحل
          تسرب من الناقلة المحترقة وراء بقعة الزيت في كلباء
        2026-12-14 15:20 from صدى الكثبان
          إخماد حريق «نجمة الشرق» واستمرار تنظيف شاطئ كلباء
        2026-12-14 15:50 from صوت المرفأ
          احتجاز «نجمة الشرق» في الفجيرة بسبب تلوث كلباء
        2026-12-14 17:00 from نبض المدينة
          طاقم ناقلة الفجيرة يمثل أمام النيابة بعد الحريق وتلوث كلباء

      """
  })
}

test "undoing the move that started a story leads its identifier back" with scenarios {
  with_mistaken_move(() => {
    stdout = """
      Up to run 4

      MERGED
      S1: 2 articles, 2 independent sources
        began as
          حريق ناقلة ميناء
        absorbed S4, which began as
          حريق ناقلة ميناء
        moved from S4: 2020-01-05 08:00 from a
          حريق ناقلة ميناء

      """
    expect printed("undo news 3") == stdout and printed("report news") == stdout
    expect printed("story news S4") == printed("story news S1")
    expect printed("report news --json").contains(`"moved_from":"S4"`)
    expect printed("undo news 3") == "Nothing new.\n"
  })
}

test "undo changes nothing if it's refused, or has nothing to take back" with scenarios {
  with_mistaken_move(() => {
    _ = printed("undo news 3")
    _ = added([line("2", "d", "أمطار غزيرة")])
    _ = printed("merge news S1 S5")
    _ = printed("move news a 1 b 1")
    _ = printed("move news b 1 --to S1")
    saved = read_file_bytes("news")
    expect printed("undo news 3") == "Nothing new.\n"
    for run in [1, 2, 4] {
      expect run_command("undo news {run}")
        == refusal(1, "that run wasn't a move, and only a move can be undone")
    }

    for run in ["9", "9223372036854775807", "99999999999999999999"] {
      expect run_command("undo news {run}")
        == refusal(1, "there's no such run, and only a move can be undone")
    }

    expect run_command("undo news 7")
      == refusal(1, "that would empty a story that another move has parted, so use `threads merge`")
    for run in ["", `""`, "0", "00", "-3", "-- -3", "3.0", "S3", "3 3"] {
      expect run_command("undo news {run}").exit_code == 2
    }

    expect read_file_bytes("news") == saved
  })
}

test "two moves of one article can both be undone, latest first" with scenarios {
  with_three_stories(() => {
    _ = added([line("2", "d", "إخماد حريق ناقلة ميناء")])
    before = printed("stories news")
    _ = printed("move news d 2 --to S2")
    _ = printed("move news d 2 --to S3")
    _ = printed("undo news 4")
    expect printed("undo news 3").contains("moved from S2: ")
    expect printed("stories news") == before
  })
}

test "an outlet's repeat that has joined since a move goes back with its text" with scenarios {
  with_mistaken_move(() => {
    _ = added([line("2", "a", "حريق ناقلة ميناء")])
    expect printed("story news S4").starts_with("S4: 2 articles")
    _ = printed("undo news 3")
    expect printed("article news a 2") == printed("article news a 1")
  })
}
