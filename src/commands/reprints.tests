// Which articles are reprints: openings, flashes, roundups and teasers.
import server/scenarios
import ../main { added, line, printed, with_archive }
import ./news {
  flash, flash_in_full, hospital_opens, lines_of, morning, roundup_and_fire, teaser_and_camels,
}

const budget = """
  أبوظبي في 1 أكتوبر (وام) اعتمد مجلس الوزراء الميزانية العامة للاتحاد للسنة المالية المقبلة
  بإجمالي إيرادات يبلغ 92 مليار درهم ومصروفات تقديرية مماثلة، وهي الأكبر منذ تأسيس الاتحاد،
  مع زيادة مخصصات التعليم والصحة والإسكان. وخصصت الميزانية تسعة وثلاثين في المئة لقطاع
  التنمية الاجتماعية والمعاشات، فيما حصل قطاع الشؤون الحكومية على ستة وثلاثين في المئة،
  وتوزع الباقي على البنية التحتية والاستثمارات المالية. وقالت وزارة المالية إن الإيرادات
  الضريبية نمت بفضل اتساع قاعدة الشركات المسجلة، وإن الاحتياطي سيستخدم لتمويل برامج التحول
  الرقمي خلال السنوات الخمس القادمة. ويعرض مشروع القانون على المجلس الوطني الاتحادي في جلسته
  المقررة الشهر المقبل، على أن يبدأ العمل به مطلع يناير بعد نشره في الجريدة الرسمية.
  """

const budget_paragraph = """
  اعتمد مجلس الوزراء الميزانية العامة للاتحاد للسنة المالية المقبلة بإجمالي إيرادات يبلغ 92
  مليار درهم ومصروفات تقديرية مماثلة، وهي الأكبر منذ تأسيس الاتحاد، مع زيادة مخصصات التعليم
  والصحة والإسكان.
  """

const budget_line = """
  اعتمد مجلس الوزراء الميزانية العامة للاتحاد للسنة المالية المقبلة بإجمالي إيرادات يبلغ
  """

const budget_edited = """
  أقر مجلس الوزراء الميزانية العامة للاتحاد للسنة المالية المقبلة بإجمالي إيرادات قدره 92
  مليار درهم ومصروفات تقديرية مماثلة، وهي الأكبر منذ تأسيس الاتحاد، مع رفع مخصصات التعليم
  والصحة والإسكان. وخصصت الميزانية تسعة وثلاثين في المئة لقطاع التنمية الاجتماعية والمعاشات،
  فيما حاز قطاع الشؤون الحكومية على ستة وثلاثين في المئة، وتوزع الباقي على البنية التحتية
  والاستثمارات المالية. وقالت وزارة المالية إن الإيرادات الضريبية ارتفعت بفضل اتساع قاعدة
  الشركات المسجلة، وإن الاحتياطي سيستخدم لتمويل برامج التحول الرقمي خلال السنوات الخمس
  القادمة. ويعرض مشروع القانون على المجلس الوطني الاتحادي في دورته المقررة الشهر المقبل، على
  أن يبدأ العمل به مطلع يناير بعد نشره في الجريدة الرسمية.
  """

test "the openings of a dispatch add no source, nor does edited copy at 72 hours" with scenarios {
  with_archive(() => {
    expect added([
      line("7", "وام", "مجلس الوزراء يعتمد الميزانية", "2025-10-01T09:00:00+04:00", budget),
      line("8", "الخليج", "أكبر ميزانية اتحادية", "2025-10-01T09:20:00+04:00", budget_paragraph),
      line(
        "9",
        "الرؤية",
        "اعتماد الميزانية العامة للاتحاد",
        "2025-10-01T09:30:00+04:00",
        budget_line,
      ),
    ]) == """
      Up to run 1

      NEW
      S1: 3 articles, 1 independent source
        2025-10-01 09:00 from وام
          مجلس الوزراء يعتمد الميزانية
        2025-10-01 09:20 reprint in الخليج
          أكبر ميزانية اتحادية
        2025-10-01 09:30 reprint in الرؤية
          اعتماد الميزانية العامة للاتحاد

      """

    expect added([
      line(
        "10",
        "البيان",
        "92 مليار درهم ميزانية الاتحاد",
        "2025-10-04T09:00:00+04:00",
        budget_edited,
      ),
    ]) == """
      Up to run 2

      GROWING
      S1: 4 articles, 1 independent source
        began as
          مجلس الوزراء يعتمد الميزانية
        2025-10-04 09:00 reprint in البيان
          92 مليار درهم ميزانية الاتحاد

      """
  })
}

const flash_cut_short = "أعلنت مطارات دبي تعليق جميع الرحلات القادمة مؤقتا بسبب العاصفة الرعدية"

test "a flash is one source under any headline, and so is the dispatch that follows"
    with scenarios {
  with_archive(() => {
    expect added([
      line("11", "البيان", "تعليق الرحلات القادمة إلى دبي", "2025-11-16T09:00:00+04:00", flash),
      line("12", "الاتحاد", "العاصفة توقف مطار دبي", "2025-11-16T09:03:00+04:00", flash),
    ]) == """
      Up to run 1

      NEW
      S1: 2 articles, 1 independent source
        2025-11-16 09:00 from البيان
          تعليق الرحلات القادمة إلى دبي
        2025-11-16 09:03 reprint in الاتحاد
          العاصفة توقف مطار دبي

      """

    // Eleven words are too few to be an opening.
    expect added([
      line(
        "13",
        "الخليج",
        "تحويل 27 طائرة من مطار دبي",
        "2025-11-16T09:40:00+04:00",
        flash_in_full,
      ),
      line(
        "14",
        "الرؤية",
        "مطارات دبي تعلق الرحلات بسبب العاصفة",
        "2025-11-16T09:50:00+04:00",
        flash_cut_short,
      ),
    ]) == """
      Up to run 2

      GROWING
      S1: 4 articles, 2 independent sources
        began as
          تعليق الرحلات القادمة إلى دبي
        2025-11-16 09:40 reprint in الخليج
          تحويل 27 طائرة من مطار دبي
        2025-11-16 09:50 from الرؤية
          مطارات دبي تعلق الرحلات بسبب العاصفة

      """
  })
}

test "a roundup doesn't hide the story of its second piece" with scenarios {
  with_archive(() => {
    _ = added(lines_of(morning, [4]))
    expect added(roundup_and_fire()) == """
      Up to run 2

      NEW
      S2: 2 articles, 1 independent source
        2026-12-14 18:40 from الاتحاد
          حريق في مستودع أثاث بعجمان
        2026-12-14 18:50 reprint in الخليج
          النيران تلتهم مستودعاً في عجمان

      GROWING
      S1: 2 articles, 1 independent source
        began as
          دبي تبدأ التشغيل التجريبي لخط المترو الجديد
        2026-12-14 18:30 reprint in البيان
          أبرز أخبار اليوم

      """
  })
}

test "a teaser doesn't make a reprint of other news with the same title" with scenarios {
  with_archive(() => {
    _ = added([hospital_opens(each("10:00", "18:15"))] + teaser_and_camels())
    expect printed("story news S1").starts_with("S1: 2 articles, 1 independent source\n")
    expect printed("story news S2") == """
      S2: 1 article, 1 independent source
        2026-12-14 18:20 from الخليج
          ختام سباق الهجن في ميدان المرموم

      """
  })
}
