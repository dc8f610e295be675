// Runs the real main on a simulated machine, for the tests in src/commands/.
import server/scenarios { CommandResult, read_file_bytes, run_command }
import ./commands/news {
  december_quake, evening, february_quake, hospital_opens, lines_of, morning, oil_rises_again,
  roundup_and_fire, teaser_and_camels,
}

pub fn with_tool(scene: fn()) { scenarios.run(main, autostart: false, scene) }

pub fn with_archive(scene: fn()) {
  with_tool(() => {
    expect run_command("init news") == CommandResult {}
    scene()
  })
}

// Three unrelated articles, which are S1 to S3.
pub fn with_three_stories(scene: fn()) {
  with_archive(() => {
    _ = added([
      line("1", "a", "حريق ناقلة ميناء"),
      line("1", "b", "بقعة زيت شاطئ"),
      line("1", "c", "معرض كتاب دولي"),
    ])
    scene()
  })
}

// Run 2 merges S2 into S1, and run 3 moves the article that S1 began as to a new story, S4.
pub fn with_mistaken_move(scene: fn()) {
  with_three_stories(() => {
    _ = printed("merge news S1 S2")
    _ = printed("move news a 1")
    scene()
  })
}

// A line of a batch. The simulated clock is later than its date.
pub fn line(
  id: Str,
  outlet: Str,
  headline: Str,
  published: Str = "2020-01-05T08:00:00+04:00",
  body: Str? = none,
) -> Text {
  var fields = json.object().put("id", id).put("outlet", outlet).put("published", published)
  if body is some(text) { fields = fields.put("body", text) }
  "{fields.put("headline", headline).finish()}\n"
}

// A line that's published at that time on 14 December 2026, in Dubai.
pub fn line_at(clock: Str, id: Str, outlet: Str, headline: Str, body: Str) -> Text {
  line(id, outlet, headline, "2026-12-14T{clock}:00+04:00", body)
}

// Files the lines as one batch, and returns the report.
pub fn added(lines: [Text]) -> Text {
  outcome = run_command("add news", input: lines.join(""))
  expect outcome.exit_code == 0 and outcome.stderr == ""
  outcome.stdout
}

pub fn printed(command: Str) -> Text {
  outcome = run_command(command)
  expect outcome.exit_code == 0 and outcome.stderr == ""
  outcome.stdout
}

pub fn refusal(exit_code: u8, message: Str) -> CommandResult {
  CommandResult { exit_code, stderr: "threads: {message}\n" }
}

const beach_cleanup = """
  شارك مئة متطوع في رفع الزيت عن رمال شاطئ كلباء، ونقلت هيئة البيئة ثلاث سلاحف إلى محمية
  القرم.
  """

const crew_in_court = """
  استمعت النيابة في الفجيرة إلى ربان الناقلة «نجمة الشرق» وبحارتها بشأن حريق غرفة المحركات،
  وبقعة الزيت التي بلغت شاطئ كلباء.
  """

test "an editor takes back a mistyped move, and a batch then merges its two stories"
    with scenarios {
  with_archive(() => {
    expect added(lines_of(morning, [0, 1, 3, 4, 5, 6])) == """
      Up to run 1

      NEW
      S1: 3 articles, 2 independent sources
        2026-12-14 06:10 from صوت المرفأ
          حريق في ناقلة نفط قبالة الفجيرة وإجلاء طاقمها
        2026-12-14 06:25 reprint in أخبار الساحل
          عـــاجل: إنقاذُ 24 بحّاراً من ناقلةٍ مشتعلة
        2026-12-14 07:30 from صدى الكثبان
          بحارة «نجمة الشرق» يروون لحظات الحريق
      S2: 1 article, 1 independent source
        2026-12-14 08:00 from صوت المرفأ
          دبي تبدأ التشغيل التجريبي لخط المترو الجديد
      S3: 1 article, 1 independent source
        2026-12-14 08:45 from نبض المدينة
          بقعة زيت تغلق شاطئ كلباء
      S4: 1 article, 1 independent source
        2026-12-14 09:15 from منبر الواحة
          معرض الشارقة للمخطوطات يفتح أبوابه

      """

    expect printed(`move news "صوت المرفأ" 101 --to S3`) == """
      Up to run 2

      GROWING
      S3: 3 articles, 2 independent sources
        began as
          بقعة زيت تغلق شاطئ كلباء
        moved from S1: 2026-12-14 06:10 from صوت المرفأ
          حريق في ناقلة نفط قبالة الفجيرة وإجلاء طاقمها
        moved from S1: 2026-12-14 06:25 reprint in أخبار الساحل
          عـــاجل: إنقاذُ 24 بحّاراً من ناقلةٍ مشتعلة

      SHRUNK
      S1: 1 article, 1 independent source
        began as
          بحارة «نجمة الشرق» يروون لحظات الحريق

      """

    expect added([
      line(
        "58",
        "منبر الواحة",
        "متطوعون ينظفون شاطئ كلباء من بقعة الزيت",
        "2026-12-14T11:00:00+04:00",
        beach_cleanup,
      ),
    ]) == """
      Up to run 3

      GROWING
      S3: 4 articles, 3 independent sources
        began as
          بقعة زيت تغلق شاطئ كلباء
        2026-12-14 11:00 from منبر الواحة
          متطوعون ينظفون شاطئ كلباء من بقعة الزيت

      """

    expect printed("undo news 2") == """
      Up to run 4

      GROWING
      S1: 3 articles, 2 independent sources
        began as
          حريق في ناقلة نفط قبالة الفجيرة وإجلاء طاقمها
        moved from S3: 2026-12-14 06:10 from صوت المرفأ
          حريق في ناقلة نفط قبالة الفجيرة وإجلاء طاقمها
        moved from S3: 2026-12-14 06:25 reprint in أخبار الساحل
          عـــاجل: إنقاذُ 24 بحّاراً من ناقلةٍ مشتعلة

      SHRUNK
      S3: 2 articles, 2 independent sources
        began as
          بقعة زيت تغلق شاطئ كلباء

      """

    expect printed("undo news 2") == "Nothing new.\n"
    expect run_command("undo news 3")
      == refusal(1, "that run wasn't a move, and only a move can be undone")

    in_court = line(
      "303",
      "نبض المدينة",
      "طاقم ناقلة الفجيرة يمثل أمام النيابة بعد الحريق وتلوث كلباء",
      "2026-12-14T17:00:00+04:00",
      crew_in_court,
    )
    expect added(lines_of(evening, [0, 1, 2]) + [in_court]) == """
      Up to run 5

      MERGED
      S1: 9 articles, 5 independent sources
        began as
          حريق في ناقلة نفط قبالة الفجيرة وإجلاء طاقمها
        absorbed S3, which began as
          بقعة زيت تغلق شاطئ كلباء
        2026-12-14 14:00 from أخبار الساحل
          تسرب من الناقلة المحترقة وراء بقعة الزيت في كلباء
        2026-12-14 15:20 from صدى الكثبان
          إخماد حريق «نجمة الشرق» واستمرار تنظيف شاطئ كلباء
        2026-12-14 15:50 from صوت المرفأ
          احتجاز «نجمة الشرق» في الفجيرة بسبب تلوث كلباء
        2026-12-14 17:00 from نبض المدينة
          طاقم ناقلة الفجيرة يمثل أمام النيابة بعد الحريق وتلوث كلباء

      """
  })
}

test "undoing the move that started a story leads its identifier back" with scenarios {
  with_mistaken_move(() => {
    stdout = """
      Up to run 4

      MERGED
      S1: 2 articles, 2 independent sources
        began as
          حريق ناقلة ميناء
        absorbed S4, which began as
          حريق ناقلة ميناء
        moved from S4: 2020-01-05 08:00 from a
          حريق ناقلة ميناء

      """
    expect printed("undo news 3") == stdout and printed("report news") == stdout
    expect printed("story news S4") == printed("story news S1")
    expect printed("report news --json").contains(`"moved_from":"S4"`)
    expect printed("undo news 3") == "Nothing new.\n"
  })
}

test "undo changes nothing if it's refused, or has nothing to take back" with scenarios {
  with_mistaken_move(() => {
    _ = printed("undo news 3")
    _ = added([line("2", "d", "أمطار غزيرة")])
    _ = printed("merge news S1 S5")
    _ = printed("move news a 1 b 1")
    _ = printed("move news b 1 --to S1")
    saved = read_file_bytes("news")
    expect printed("undo news 3") == "Nothing new.\n"
    for run in [1, 2, 4] {
      expect run_command("undo news {run}")
        == refusal(1, "that run wasn't a move, and only a move can be undone")
    }

    for run in ["9", "9223372036854775807", "99999999999999999999"] {
      expect run_command("undo news {run}")
        == refusal(1, "there's no such run, and only a move can be undone")
    }

    expect run_command("undo news 7")
      == refusal(1, "that would empty a story that another move has parted, so use `threads merge`")
    for run in ["", `""`, "0", "00", "-3", "-- -3", "3.0", "S3", "3 3"] {
      expect run_command("undo news {run}").exit_code == 2
    }

    expect read_file_bytes("news") == saved
  })
}

test "two moves of one article can both be undone, latest first" with scenarios {
  with_three_stories(() => {
    _ = added([line("2", "d", "إخماد حريق ناقلة ميناء")])
    before = printed("stories news")
    _ = printed("move news d 2 --to S2")
    _ = printed("move news d 2 --to S3")
    _ = printed("undo news 4")
    expect printed("undo news 3").contains("moved from S2: ")
    expect printed("stories news") == before
  })
}

test "an outlet's repeat that has joined since a move goes back with its text" with scenarios {
  with_mistaken_move(() => {
    _ = added([line("2", "a", "حريق ناقلة ميناء")])
    expect printed("story news S4").starts_with("S4: 2 articles")
    _ = printed("undo news 3")
    expect printed("article news a 2") == printed("article news a 1")
  })
}

fn later_news() -> List<Text> {
  tour = lines_of(evening, [3])[0]
  again = tour.replace(`"301"`, `"301-again"`).replace("T16:05", "T19:30")
  teaser_and_camels() + roundup_and_fire() + december_quake("18:55") + [again, oil_rises_again()]
}

test "other news isn't hidden as reprints, and a merge and two undos hold" with scenarios {
  with_archive(() => {
    earlier = lines_of(morning, [0, 3, 4, 6]) + lines_of(evening, [0, 1, 2, 3, 5])
    expect added(earlier + [february_quake(), hospital_opens("10:00")]) == """
      Up to run 1

      NEW
      S2: 5 articles, 3 independent sources
        2026-12-14 06:10 from صوت المرفأ
          حريق في ناقلة نفط قبالة الفجيرة وإجلاء طاقمها
        2026-12-14 07:30 from صدى الكثبان
          بحارة «نجمة الشرق» يروون لحظات الحريق
        2026-12-14 14:00 from أخبار الساحل
          تسرب من الناقلة المحترقة وراء بقعة الزيت في كلباء
        2026-12-14 15:20 from صدى الكثبان
          إخماد حريق «نجمة الشرق» واستمرار تنظيف شاطئ كلباء
        2026-12-14 15:50 from صوت المرفأ
          احتجاز «نجمة الشرق» في الفجيرة بسبب تلوث كلباء
      S3: 2 articles, 2 independent sources
        2026-12-14 08:00 from صوت المرفأ
          دبي تبدأ التشغيل التجريبي لخط المترو الجديد
        2026-12-14 16:05 from نبض المدينة
          جولة في محطات خط مترو دبي الجديد
      S1: 1 article, 1 independent source, faded
        2026-02-01 08:00 from وام
          زلزال في إيران
      S4: 1 article, 1 independent source
        2026-12-14 09:15 from منبر الواحة
          معرض الشارقة للمخطوطات يفتح أبوابه
      S5: 1 article, 1 independent source
        2026-12-14 10:00 from وام
          افتتاح مستشفى جديد لعلاج سرطان الأطفال
      S6: 1 article, 1 independent source
        2026-12-14 18:00 from منبر الواحة
          أسعار النفط ترتفع مع تراجع المخزونات

      """

    expect printed("merge news S2 S6") == """
      Up to run 2

      MERGED
      S2: 6 articles, 4 independent sources
        began as
          حريق في ناقلة نفط قبالة الفجيرة وإجلاء طاقمها
        absorbed S6, which began as
          أسعار النفط ترتفع مع تراجع المخزونات

      """

    expect printed(`move news "نبض المدينة" 301 --to S4`) == """
      Up to run 3

      GROWING
      S4: 2 articles, 2 independent sources
        began as
          معرض الشارقة للمخطوطات يفتح أبوابه
        moved from S3: 2026-12-14 16:05 from نبض المدينة
          جولة في محطات خط مترو دبي الجديد

      SHRUNK
      S3: 1 article, 1 independent source
        began as
          دبي تبدأ التشغيل التجريبي لخط المترو الجديد

      """

    expect added(later_news()) == """
      Up to run 4

      NEW
      S7: 1 article, 1 independent source
        2026-12-14 18:20 from الخليج
          ختام سباق الهجن في ميدان المرموم
      S8: 2 articles, 1 independent source
        2026-12-14 18:40 from الاتحاد
          حريق في مستودع أثاث بعجمان
        2026-12-14 18:50 reprint in الخليج
          النيران تلتهم مستودعاً في عجمان
      S9: 2 articles, 1 independent source
        2026-12-14 18:55 from الرؤية
          زلزال في اليابان
        2026-12-14 19:00 reprint in وام
          زلزال في اليابان

      GROWING
      S2: 7 articles, 5 independent sources
        began as
          حريق في ناقلة نفط قبالة الفجيرة وإجلاء طاقمها
        2026-12-14 20:00 from البيان
          أسعار النفط تواصل الارتفاع
      S4: 3 articles, 2 independent sources
        began as
          معرض الشارقة للمخطوطات يفتح أبوابه
        2026-12-14 19:30 from نبض المدينة
          جولة في محطات خط مترو دبي الجديد
      S3: 2 articles, 1 independent source
        began as
          دبي تبدأ التشغيل التجريبي لخط المترو الجديد
        2026-12-14 18:30 reprint in البيان
          أبرز أخبار اليوم
      S5: 2 articles, 1 independent source
        began as
          افتتاح مستشفى جديد لعلاج سرطان الأطفال
        2026-12-14 18:10 reprint in الرؤية
          مستشفى جديد للأطفال

      """

    expect printed(`move news "نبض المدينة" 301 --to S5`) == """
      Up to run 5

      GROWING
      S5: 3 articles, 2 independent sources
        began as
          افتتاح مستشفى جديد لعلاج سرطان الأطفال
        moved from S4: 2026-12-14 16:05 from نبض المدينة
          جولة في محطات خط مترو دبي الجديد

      SHRUNK
      S4: 2 articles, 2 independent sources
        began as
          معرض الشارقة للمخطوطات يفتح أبوابه

      """

    expect printed("undo news 5") == """
      Up to run 6

      GROWING
      S4: 3 articles, 2 independent sources
        began as
          معرض الشارقة للمخطوطات يفتح أبوابه
        moved from S5: 2026-12-14 16:05 from نبض المدينة
          جولة في محطات خط مترو دبي الجديد

      SHRUNK
      S5: 2 articles, 1 independent source
        began as
          افتتاح مستشفى جديد لعلاج سرطان الأطفال

      """

    expect printed("undo news 3") == """
      Up to run 7

      GROWING
      S3: 4 articles, 2 independent sources
        began as
          دبي تبدأ التشغيل التجريبي لخط المترو الجديد
        moved from S4: 2026-12-14 16:05 from نبض المدينة
          جولة في محطات خط مترو دبي الجديد
        moved from S4: 2026-12-14 19:30 from نبض المدينة
          جولة في محطات خط مترو دبي الجديد

      SHRUNK
      S4: 1 article, 1 independent source
        began as
          معرض الشارقة للمخطوطات يفتح أبوابه

      """
  })
}
