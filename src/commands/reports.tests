// What `report`, `stories`, `story` and `article` print, in text and in JSON.
import json
import unicode
import server/scenarios { CommandResult, run_command, write_file }
import ../main { added, line, printed, refusal, with_archive }
import ../report { Summary }
import ./news { evening, lines_of, morning }

test "add prints a report, and report prints it again" with scenarios {
  with_archive(() => {
    expect run_command("report news") == CommandResult { stdout: "Nothing new.\n" }
    _ = run_command("add news", input: line("1", "المرفأ", "حريق في ناقلة نفط"))
    expected = """
      Up to run 2

      NEW
      S2: 1 article, 1 independent source
        2020-01-05 08:00 from الساحل
          أمطار غزيرة

      GROWING
      S1: 2 articles, 1 independent source
        began as
          حريق في ناقلة نفط
        2020-01-06 01:30 reprint in الساحل
          حَريـــق فى ناقله نفط

      """
    second = line("1", "الساحل", "أمطار غزيرة")
      + line("2", "الساحل", "حَريـــق فى ناقله نفط", "2020-01-05T21:30:00Z")
    expect run_command("add news", input: second) == CommandResult { stdout: expected }
    expect run_command("add news", input: second).stdout == "Nothing new.\n"
    expect run_command("report news") == CommandResult { stdout: expected }

    expect not run_command("report news --since 1").stdout.contains("GROWING")
    expect run_command("report news --since 3").stdout == "Nothing new.\n"
    expect run_command("report news --since 4") == refusal(1, "the archive has only 2 runs")
  })
}

test "a merged story's identifier and its articles lead to the successor" with scenarios {
  with_archive(() => {
    _ = run_command(
      "add news",
      input: line("1", "a", "حريق ناقلة ميناء") + line("1", "b", "بقعة زيت شاطئ"),
    )
    merging = line("2", "c", "حريق ناقلة ميناء بقعة زيت شاطئ")
    expect run_command("add news", input: merging).stdout.contains("GROWING\nS1")
    merging_too = line("2", "d", "شاطئ زيت بقعة ميناء ناقلة حريق")
    expect run_command("add news", input: merging_too).stdout.contains("MERGED\nS1")

    expected = """
      S1: 4 articles, 4 independent sources
        absorbed S2, which began as
          بقعة زيت شاطئ
        2020-01-05 08:00 from a
          حريق ناقلة ميناء
        2020-01-05 08:00 from b
          بقعة زيت شاطئ
        2020-01-05 08:00 from c
          حريق ناقلة ميناء بقعة زيت شاطئ
        2020-01-05 08:00 from d
          شاطئ زيت بقعة ميناء ناقلة حريق

      """
    for command in ["story news S1", "story news s2", "article news B 1"] {
      expect run_command(command) == CommandResult { stdout: expected }
    }

    expect run_command("story news S3") == refusal(1, "there's no story S3")
    for bad in ["S0", "1", "S", "S99999999999999999999"] {
      expect run_command("story news {bad}") == refusal(1, "a story's identifier looks like S12")
    }

    expect run_command("article news b 2") == refusal(1, "there's no article 2 from b")
  })
}

test "a story leaves the list when it fades, and is back when it returns" with scenarios {
  with_archive(() => {
    expect run_command("stories news").stdout == "No stories.\n"
    later = "2020-01-09T08:00:00+04:00"
    _ = run_command(
      "add news",
      input: line("1", "a", "حريق ناقلة نفط") + line("2", "a", "أمطار", later),
    )
    running = "S2: 1 article, 1 independent source\n  began as\n    أمطار\n"
    faded = "S1: 1 article, 1 independent source, faded\n  began as\n    حريق ناقلة نفط\n"
    expect run_command("stories news").stdout == running
    expect run_command("stories news --all").stdout == "{faded}{running}"

    back = run_command("add news", input: line("3", "b", "تحقيق في حريق ناقلة النفط", later))
    expect back.stdout.contains("S1: 2 articles, 2 independent sources, returned\n")
    expect run_command("stories news").stdout.starts_with("S1: 2 articles, 2 independent sources\n")
  })
}

test "--json prints the same reports for other programs" with scenarios {
  with_archive(() => {
    filed = run_command("add news --json", input: line("1", "a", "خبر") + line("2", "b", "خَبر"))
    time = `"published":"2020-01-05T04:00:00.000Z"`
    story = `{"story":"S1","first_headline":"خبر","articles":2,"sources":1,"faded":false,`
      + `"returned":false,"absorbed":[],"items":[{"id":"1","outlet":"a",`
      + time
      + `,"headline":"خبر"},{"id":"2","outlet":"b",`
      + time
      + `,"headline":"خَبر","reprint_of":{"outlet":"a","id":"1"}}]}`
    expect filed.stdout
      == `{"latest_run":1,"new":[` + story + `],"growing":[],"merged":[],"shrunk":[]}` + "\n"
    expect run_command("--json report news") == filed
    expect run_command("story news S1 --json").stdout == "{story}\n"
    expect json.decode<List<Summary>>(run_command("stories news --json").stdout).size == 1
  })
}

test "a headline comes back with every character" (middle: Text) with scenarios {
  headline = " عــاجِل{middle}\u{200f} "
  with_archive(() => {
    _ = run_command("add news", input: line("1", "a", headline))
    story = json.decode<Summary>(run_command("story news S1 --json").stdout)
    expect story.first_headline == headline and story.items[0].headline == headline

    var shown = ""
    for c in headline.chars {
      is_obeyed = unicode.category(c) is :control and c != '\t'
      shown.add(if is_obeyed { "<U+{Int(c).hex(4).upper_ascii()}>" } else { "{c}" })
    }

    expect run_command("story news S1").stdout.ends_with("\n    {shown}\n")
  })
}

test "a date is shown in Dubai time, even past the year 9999 or before the year 0" with scenarios {
  (published, shown) = each(
    ("9999-12-31T23:59:59Z", "10000-01-01 03:59"),
    ("0000-01-01T00:00:00+14:00", "-0001-12-31 14:00"),
  )
  with_archive(() => {
    expect added([line("1", "a", "خبر", published)]).contains("\n  {shown} from a\n")
  })
}

test "--ids begins each listed article with its id, and spells out control characters"
    with scenarios {
  with_archive(() => {
    batch = line("7", "a", "خبر") + line("x\u{1b}\t\ny", "b", "خبر")
    story = """
      S1: 2 articles, 1 independent source
        [7] 2020-01-05 08:00 from a
          خبر
        [x<U+001B><U+0009><U+000A>y] 2020-01-05 08:00 reprint in b
          خبر

      """
    expect run_command("add news --ids", input: batch).stdout == "Up to run 1\n\nNEW\n{story}"
    expect run_command("--ids report news").stdout == "Up to run 1\n\nNEW\n{story}"
    expect run_command("story news S1 --ids").stdout == story
    expect run_command("article news a 7 --ids").stdout == story
    for command in ["stories news", "report news --json"] {
      expect run_command("{command} --ids") == run_command(command)
    }
  })
}

const first_report_in_json: List<Text> = [
  `{"latest_run":1,"new":[`,
  `{"story":"S2","first_headline":"حريق في ناقلة نفط قبالة الفجيرة وإجلاء طاقمها",`,
  `"articles":3,"sources":2,"faded":false,"returned":false,"absorbed":[],"items":[`,
  `{"id":"101","outlet":"صوت المرفأ","published":"2026-12-14T02:10:00.000Z",`,
  `"headline":"حريق في ناقلة نفط قبالة الفجيرة وإجلاء طاقمها"},`,
  `{"id":"7731","outlet":"أخبار الساحل","published":"2026-12-14T02:25:00.000Z",`,
  `"headline":"عـــاجل: إنقاذُ 24 بحّاراً من ناقلةٍ مشتعلة",`,
  `"reprint_of":{"outlet":"صوت المرفأ","id":"101"}},`,
  `{"id":"a-9","outlet":"صدى الكثبان","published":"2026-12-14T03:30:00.000Z",`,
  `"headline":"بحارة «نجمة الشرق» يروون لحظات الحريق"}]},`,
  `{"story":"S1","first_headline":"أَمْطارٌ غزيـــرة على  رأس الخيمة",`,
  `"articles":1,"sources":1,"faded":true,"returned":false,"absorbed":[],"items":[`,
  `{"id":"9","outlet":"الإمارات اليوم","published":"2026-12-01T22:30:00.000Z",`,
  `"headline":"أَمْطارٌ غزيـــرة على  رأس الخيمة"}]},`,
  `{"story":"S3","first_headline":"دبي تبدأ التشغيل التجريبي لخط المترو الجديد",`,
  `"articles":1,"sources":1,"faded":false,"returned":false,"absorbed":[],"items":[`,
  `{"id":"102","outlet":"صوت المرفأ","published":"2026-12-14T04:00:00.000Z",`,
  `"headline":"دبي تبدأ التشغيل التجريبي لخط المترو الجديد"}]},`,
  `{"story":"S4","first_headline":"بقعة زيت تغلق شاطئ كلباء",`,
  `"articles":1,"sources":1,"faded":false,"returned":false,"absorbed":[],"items":[`,
  `{"id":"300","outlet":"نبض المدينة","published":"2026-12-14T04:45:00.000Z",`,
  `"headline":"بقعة زيت تغلق شاطئ كلباء"}]},`,
  `{"story":"S5","first_headline":"معرض الشارقة للمخطوطات يفتح أبوابه",`,
  `"articles":1,"sources":1,"faded":false,"returned":false,"absorbed":[],"items":[`,
  `{"id":"56","outlet":"منبر الواحة","published":"2026-12-14T05:15:00.000Z",`,
  `"headline":"معرض الشارقة للمخطوطات يفتح أبوابه"}]}],`,
  `"growing":[],"merged":[],"shrunk":[]}`,
]

test "each way of reading a day's news shows its headlines as they were sent" with scenarios {
  with_archive(() => {
    rain = line("9", "الإمارات اليوم", "أَمْطارٌ غزيـــرة على  رأس الخيمة", "2026-12-01T22:30:00Z")
    [tanker, trains] = lines_of(morning, [0, 4]) else panic("two were asked for")
    untitled = tanker.replace("حريق في ناقلة نفط قبالة الفجيرة وإجلاء طاقمها", " ")
    expect run_command("add news", input: rain + untitled + trains)
      == refusal(1, "line 2: \"headline\": can't be blank\nthreads: nothing was filed")

    write_file("first.jsonl", rain + lines_of(morning, [0, 1, 3, 4, 5, 6]).join(""))
    expect printed("add news first.jsonl --json") == first_report_in_json.join("") + "\n"

    revised = trains.replace(
      "دبي تبدأ التشغيل التجريبي لخط المترو الجديد",
      "تأجيل التشغيل التجريبي لخط المترو",
    )
    cup = line("10", "الإمارات اليوم", "الوصل\u{1b} يتوج بكأس السلة", "2026-12-14T17:00:00+04:00")
    second = [revised] + lines_of(morning, [6]) + lines_of(evening, [0, 1, 2]) + [cup]
    stdout = """
      Up to run 2

      NEW
      S6: 1 article, 1 independent source
        2026-12-14 17:00 from الإمارات اليوم
          الوصل<U+001B> يتوج بكأس السلة

      MERGED
      S2: 7 articles, 4 independent sources
        began as
          حريق في ناقلة نفط قبالة الفجيرة وإجلاء طاقمها
        absorbed S4, which began as
          بقعة زيت تغلق شاطئ كلباء
        2026-12-14 14:00 from أخبار الساحل
          تسرب من الناقلة المحترقة وراء بقعة الزيت في كلباء
        2026-12-14 15:20 from صدى الكثبان
          إخماد حريق «نجمة الشرق» واستمرار تنظيف شاطئ كلباء
        2026-12-14 15:50 from صوت المرفأ
          احتجاز «نجمة الشرق» في الفجيرة بسبب تلوث كلباء

      """
    stderr = "threads: skipped 1 article already filed\n"
      + "threads: kept the first version of revised article 102 from صوت المرفأ\n"
    expect run_command("add news", input: second.join("")) == CommandResult { stdout, stderr }

    expect printed("story news s4") == """
      S2: 7 articles, 4 independent sources
        absorbed S4, which began as
          بقعة زيت تغلق شاطئ كلباء
        2026-12-14 06:10 from صوت المرفأ
          حريق في ناقلة نفط قبالة الفجيرة وإجلاء طاقمها
        2026-12-14 06:25 reprint in أخبار الساحل
          عـــاجل: إنقاذُ 24 بحّاراً من ناقلةٍ مشتعلة
        2026-12-14 07:30 from صدى الكثبان
          بحارة «نجمة الشرق» يروون لحظات الحريق
        2026-12-14 08:45 from نبض المدينة
          بقعة زيت تغلق شاطئ كلباء
        2026-12-14 14:00 from أخبار الساحل
          تسرب من الناقلة المحترقة وراء بقعة الزيت في كلباء
        2026-12-14 15:20 from صدى الكثبان
          إخماد حريق «نجمة الشرق» واستمرار تنظيف شاطئ كلباء
        2026-12-14 15:50 from صوت المرفأ
          احتجاز «نجمة الشرق» في الفجيرة بسبب تلوث كلباء

      """

    expect printed("stories news --all") == """
      S2: 7 articles, 4 independent sources
        began as
          حريق في ناقلة نفط قبالة الفجيرة وإجلاء طاقمها
        absorbed S4, which began as
          بقعة زيت تغلق شاطئ كلباء
      S1: 1 article, 1 independent source, faded
        began as
          أَمْطارٌ غزيـــرة على  رأس الخيمة
      S3: 1 article, 1 independent source
        began as
          دبي تبدأ التشغيل التجريبي لخط المترو الجديد
      S5: 1 article, 1 independent source
        began as
          معرض الشارقة للمخطوطات يفتح أبوابه
      S6: 1 article, 1 independent source
        began as
          الوصل<U+001B> يتوج بكأس السلة

      """

    expect printed(`--ids article news "الامـارات اليوم" 9`) == """
      S1: 1 article, 1 independent source, faded
        [9] 2026-12-02 02:30 from الإمارات اليوم
          أَمْطارٌ غزيـــرة على  رأس الخيمة

      """
  })
}
