// Articles that repeat their own outlet's text.
import server/scenarios
import ../main { added, line, with_archive }

const deal_flash = "قالت مصادر مطلعة اليوم إن اتفاقا قد تم التوصل إليه بعد مفاوضات طويلة."

const deal_in_full = """
  قالت مصادر مطلعة اليوم إن اتفاقا قد تم التوصل إليه بعد مفاوضات طويلة. ويقضي بأن تشتري طيران
  الواحة أربعين طائرة عريضة البدن من مصنع أوروبي، على أن يبدأ تسليم الطائرات بعد ثلاث سنوات.
  وستخصص الناقلة الطائرات لخطوط جديدة نحو آسيا وأفريقيا، وتحيل أسطولها القديم إلى التقاعد.
  وتشمل الصفقة محركات موفرة للوقود وعقد صيانة وتدريب الطيارين، ويمولها تحالف من المصارف
  المحلية بإصدار صكوك.
  """

test "an outlet's own dispatch or repeat is in the story of its first text" with scenarios {
  with_archive(() => {
    expect added([
      line(
        "1",
        "وام",
        "عاجل: انفراج مفاجئ ينهي أشهرا من الترقب",
        "2026-05-03T09:00:00+04:00",
        deal_flash,
      ),
    ]) == """
      Up to run 1

      NEW
      S1: 1 article, 1 independent source
        2026-05-03 09:00 from وام
          عاجل: انفراج مفاجئ ينهي أشهرا من الترقب

      """

    expect added([
      line(
        "2",
        "وام",
        "طيران الواحة تشتري أربعين طائرة",
        "2026-05-03T09:30:00+04:00",
        deal_in_full,
      ),
      line("3", "البيان", "صفقة كبرى لطيران الواحة", "2026-05-03T09:40:00+04:00", deal_in_full),
    ]) == """
      Up to run 2

      GROWING
      S1: 3 articles, 1 independent source
        began as
          عاجل: انفراج مفاجئ ينهي أشهرا من الترقب
        2026-05-03 09:30 from وام
          طيران الواحة تشتري أربعين طائرة
        2026-05-03 09:40 reprint in البيان
          صفقة كبرى لطيران الواحة

      """

    expect added([
      line("4", "الخليج", "استقالة المحافظ", "2026-05-04T10:00:00+04:00", ""),
      line("5", "الخليج", "استقالة المحافظ", "2026-05-04T10:20:00+04:00", ""),
      line("6", "الخليج", "استقالة المحافظ", "2026-05-08T10:20:00+04:00", ""),
    ]) == """
      Up to run 3

      NEW
      S2: 2 articles, 1 independent source, faded
        2026-05-04 10:00 from الخليج
          استقالة المحافظ
        2026-05-04 10:20 from الخليج
          استقالة المحافظ
      S3: 1 article, 1 independent source
        2026-05-08 10:20 from الخليج
          استقالة المحافظ

      """
  })
}
