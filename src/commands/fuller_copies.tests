// Reprints that say much more than their originals.
import server/scenarios
import ../main { added, line, with_archive }

const budget_flash = """
  اعتمد مجلس الوزراء اليوم الميزانية العامة للاتحاد للسنة المالية المقبلة بإجمالي 92 مليار درهم.
  """

const budget_details = """
  وخصصت الميزانية تسعة وثلاثين في المئة لقطاع التنمية الاجتماعية والمعاشات، فيما حصل قطاع
  الشؤون الحكومية على ستة وثلاثين في المئة، وتوزع الباقي على البنية التحتية والاستثمارات
  المالية. وقالت وزارة المالية إن الإيرادات الضريبية نمت بفضل اتساع قاعدة الشركات المسجلة، وإن
  الاحتياطي سيستخدم لتمويل برامج التحول الرقمي خلال السنوات الخمس القادمة.
  """

const on_taxes = """
  أرجعت وزارة المالية نمو الإيرادات الضريبية في الميزانية الجديدة إلى زيادة الشركات المسجلة،
  وأوضحت أن برامج التحول الرقمي ستمول من الاحتياطي.
  """

const on_pensions = """
  ذهب تسعة وثلاثون في المئة من الميزانية إلى قطاع التنمية الاجتماعية والمعاشات، يليه قطاع
  الشؤون الحكومية ثم البنية التحتية والاستثمارات.
  """

const on_both = """
  قالت وزارة المالية إن اتساع قاعدة الشركات رفع الإيرادات الضريبية في الميزانية التي اعتمدها
  مجلس الوزراء بقيمة 92 مليار درهم.
  """

table BudgetNews | outlet: Str | headline: Str {
  flash          | "وام"       | "عاجل: مجلس الوزراء يعتمد الميزانية"
  in_full        | "البيان"    | "الميزانية: 39 في المئة للتنمية الاجتماعية ونمو في الإيرادات الضريبية"
  taxes          | "الخليج"    | "وزارة المالية: الإيرادات الضريبية نمت مع اتساع قاعدة الشركات"
  pensions       | "الاتحاد"   | "التنمية الاجتماعية والمعاشات تتصدر مخصصات الميزانية"
  both           | "الرؤية"    | "الإيرادات الضريبية تدعم الميزانية"
}

fn budget_news(id: Str, news: BudgetNews, clock: Str) -> Text {
  body: Text = match news {
    :flash => budget_flash
    :in_full => "{budget_flash} {budget_details}"
    :taxes => on_taxes
    :pensions => on_pensions
    :both => on_both
  }

  line(id, news.outlet, news.headline, "2026-10-01T{clock}:00+04:00", body)
}

test "follow-ups on a dispatch join the story that its flash began" with scenarios {
  with_archive(() => {
    expect added([budget_news("1", :flash, "09:00")]) == """
      Up to run 1

      NEW
      S1: 1 article, 1 independent source
        2026-10-01 09:00 from وام
          عاجل: مجلس الوزراء يعتمد الميزانية

      """

    expect added([budget_news("2", :in_full, "09:30")]) == """
      Up to run 2

      GROWING
      S1: 2 articles, 1 independent source
        began as
          عاجل: مجلس الوزراء يعتمد الميزانية
        2026-10-01 09:30 reprint in البيان
          الميزانية: 39 في المئة للتنمية الاجتماعية ونمو في الإيرادات الضريبية

      """

    expect added([budget_news("3", :taxes, "13:00"), budget_news("4", :pensions, "14:00")]) == """
      Up to run 3

      GROWING
      S1: 4 articles, 3 independent sources
        began as
          عاجل: مجلس الوزراء يعتمد الميزانية
        2026-10-01 13:00 from الخليج
          وزارة المالية: الإيرادات الضريبية نمت مع اتساع قاعدة الشركات
        2026-10-01 14:00 from الاتحاد
          التنمية الاجتماعية والمعاشات تتصدر مخصصات الميزانية

      """
  })
}

test "a fuller copy merges nothing itself, though a later article may" with scenarios {
  with_archive(() => {
    expect added([
      budget_news("1", :flash, "09:00"),
      budget_news("2", :taxes, "09:15"),
      budget_news("3", :in_full, "09:30"),
      budget_news("4", :pensions, "10:00"),
    ]) == """
      Up to run 1

      NEW
      S1: 3 articles, 2 independent sources
        2026-10-01 09:00 from وام
          عاجل: مجلس الوزراء يعتمد الميزانية
        2026-10-01 09:30 reprint in البيان
          الميزانية: 39 في المئة للتنمية الاجتماعية ونمو في الإيرادات الضريبية
        2026-10-01 10:00 from الاتحاد
          التنمية الاجتماعية والمعاشات تتصدر مخصصات الميزانية
      S2: 1 article, 1 independent source
        2026-10-01 09:15 from الخليج
          وزارة المالية: الإيرادات الضريبية نمت مع اتساع قاعدة الشركات

      """

    expect added([budget_news("5", :both, "15:00")]) == """
      Up to run 2

      MERGED
      S1: 5 articles, 4 independent sources
        began as
          عاجل: مجلس الوزراء يعتمد الميزانية
        absorbed S2, which began as
          وزارة المالية: الإيرادات الضريبية نمت مع اتساع قاعدة الشركات
        2026-10-01 15:00 from الرؤية
          الإيرادات الضريبية تدعم الميزانية

      """
  })
}
