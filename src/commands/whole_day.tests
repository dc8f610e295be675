// One day that has teasers, a roundup, a repeat and every kind of correction.
import server/scenarios
import ../main { added, printed, with_archive }
import ./news {
  december_quake, evening, february_quake, hospital_opens, lines_of, morning, oil_rises_again,
  roundup_and_fire, teaser_and_camels,
}

fn later_news() -> List<Text> {
  tour = lines_of(evening, [3])[0]
  again = tour.replace(`"301"`, `"301-again"`).replace("T16:05", "T19:30")
  teaser_and_camels() + roundup_and_fire() + december_quake("18:55") + [again, oil_rises_again()]
}

test "other news isn't hidden as reprints, and a merge and two undos hold" with scenarios {
  with_archive(() => {
    earlier = lines_of(morning, [0, 3, 4, 6]) + lines_of(evening, [0, 1, 2, 3, 5])
    expect added(earlier + [february_quake(), hospital_opens("10:00")]) == """
      Up to run 1

      NEW
      S2: 5 articles, 3 independent sources
        2026-12-14 06:10 from صوت المرفأ
          حريق في ناقلة نفط قبالة الفجيرة وإجلاء طاقمها
        2026-12-14 07:30 from صدى الكثبان
          بحارة «نجمة الشرق» يروون لحظات الحريق
        2026-12-14 14:00 from أخبار الساحل
          تسرب من الناقلة المحترقة وراء بقعة الزيت في كلباء
        2026-12-14 15:20 from صدى الكثبان
          إخماد حريق «نجمة الشرق» واستمرار تنظيف شاطئ كلباء
        2026-12-14 15:50 from صوت المرفأ
          احتجاز «نجمة الشرق» في الفجيرة بسبب تلوث كلباء
      S3: 2 articles, 2 independent sources
        2026-12-14 08:00 from صوت المرفأ
          دبي تبدأ التشغيل التجريبي لخط المترو الجديد
        2026-12-14 16:05 from نبض المدينة
          جولة في محطات خط مترو دبي الجديد
      S1: 1 article, 1 independent source, faded
        2026-02-01 08:00 from وام
          زلزال في إيران
      S4: 1 article, 1 independent source
        2026-12-14 09:15 from منبر الواحة
          معرض الشارقة للمخطوطات يفتح أبوابه
      S5: 1 article, 1 independent source
        2026-12-14 10:00 from وام
          افتتاح مستشفى جديد لعلاج سرطان الأطفال
      S6: 1 article, 1 independent source
        2026-12-14 18:00 from منبر الواحة
          أسعار النفط ترتفع مع تراجع المخزونات

      """

    expect printed("merge news S2 S6") == """
      Up to run 2

      MERGED
      S2: 6 articles, 4 independent sources
        began as
          حريق في ناقلة نفط قبالة الفجيرة وإجلاء طاقمها
        absorbed S6, which began as
          أسعار النفط ترتفع مع تراجع المخزونات

      """

    expect printed(`move news "نبض المدينة" 301 --to S4`) == """
      Up to run 3

      GROWING
      S4: 2 articles, 2 independent sources
        began as
          معرض الشارقة للمخطوطات يفتح أبوابه
        moved from S3: 2026-12-14 16:05 from نبض المدينة
          جولة في محطات خط مترو دبي الجديد

      SHRUNK
      S3: 1 article, 1 independent source
        began as
          دبي تبدأ التشغيل التجريبي لخط المترو الجديد

      """

    expect added(later_news()) == """
      Up to run 4

      NEW
      S7: 1 article, 1 independent source
        2026-12-14 18:20 from الخليج
          ختام سباق الهجن في ميدان المرموم
      S8: 2 articles, 1 independent source
        2026-12-14 18:40 from الاتحاد
          حريق في مستودع أثاث بعجمان
        2026-12-14 18:50 reprint in الخليج
          النيران تلتهم مستودعاً في عجمان
      S9: 2 articles, 1 independent source
        2026-12-14 18:55 from الرؤية
          زلزال في اليابان
        2026-12-14 19:00 reprint in وام
          زلزال في اليابان

      GROWING
      S2: 7 articles, 5 independent sources
        began as
          حريق في ناقلة نفط قبالة الفجيرة وإجلاء طاقمها
        2026-12-14 20:00 from البيان
          أسعار النفط تواصل الارتفاع
      S4: 3 articles, 2 independent sources
        began as
          معرض الشارقة للمخطوطات يفتح أبوابه
        2026-12-14 19:30 from نبض المدينة
          جولة في محطات خط مترو دبي الجديد
      S3: 2 articles, 1 independent source
        began as
          دبي تبدأ التشغيل التجريبي لخط المترو الجديد
        2026-12-14 18:30 reprint in البيان
          أبرز أخبار اليوم
      S5: 2 articles, 1 independent source
        began as
          افتتاح مستشفى جديد لعلاج سرطان الأطفال
        2026-12-14 18:10 reprint in الرؤية
          مستشفى جديد للأطفال

      """

    expect printed(`move news "نبض المدينة" 301 --to S5`) == """
      Up to run 5

      GROWING
      S5: 3 articles, 2 independent sources
        began as
          افتتاح مستشفى جديد لعلاج سرطان الأطفال
        moved from S4: 2026-12-14 16:05 from نبض المدينة
          جولة في محطات خط مترو دبي الجديد

      SHRUNK
      S4: 2 articles, 2 independent sources
        began as
          معرض الشارقة للمخطوطات يفتح أبوابه

      """

    expect printed("undo news 5") == """
      Up to run 6

      GROWING
      S4: 3 articles, 2 independent sources
        began as
          معرض الشارقة للمخطوطات يفتح أبوابه
        moved from S5: 2026-12-14 16:05 from نبض المدينة
          جولة في محطات خط مترو دبي الجديد

      SHRUNK
      S5: 2 articles, 1 independent source
        began as
          افتتاح مستشفى جديد لعلاج سرطان الأطفال

      """

    expect printed("undo news 3") == """
      Up to run 7

      GROWING
      S3: 4 articles, 2 independent sources
        began as
          دبي تبدأ التشغيل التجريبي لخط المترو الجديد
        moved from S4: 2026-12-14 16:05 from نبض المدينة
          جولة في محطات خط مترو دبي الجديد
        moved from S4: 2026-12-14 19:30 from نبض المدينة
          جولة في محطات خط مترو دبي الجديد

      SHRUNK
      S4: 1 article, 1 independent source
        began as
          معرض الشارقة للمخطوطات يفتح أبوابه

      """
  })
}
