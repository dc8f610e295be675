// Other news that's written in an old article's form.
import server/scenarios
import ../fixtures { ghana, iran }
import ../main { added, line, printed, with_archive }
import ./news { december_quake, february_quake, japan }

const nepal = """
  بعث صاحب السمو رئيس الدولة حفظه الله برقية تعزية إلى رئيس نيبال في ضحايا الفيضانات. كما
  بعث صاحب السمو نائب رئيس الدولة رئيس مجلس الوزراء حاكم دبي رعاه الله وسمو نائب رئيس الدولة
  نائب رئيس مجلس الوزراء رئيس ديوان الرئاسة برقيتي تعزية مماثلتين إلى رئيس نيبال.
  """

test "other news in an old form is new, and a late reprint still returns" with scenarios {
  with_archive(() => {
    expect added([
      line("1", "البيان", "زلزال بقوة 5 درجات يضرب جنوب إيران", "2025-02-01T09:00:00+04:00", iran),
      line(
        "2",
        "وام",
        "رئيس الدولة ونائباه يهنئون رئيس غانا بذكرى الاستقلال",
        "2025-02-01T10:00:00+04:00",
        ghana,
      ),
    ]) == """
      Up to run 1

      NEW
      S1: 1 article, 1 independent source
        2025-02-01 09:00 from البيان
          زلزال بقوة 5 درجات يضرب جنوب إيران
      S2: 1 article, 1 independent source
        2025-02-01 10:00 from وام
          رئيس الدولة ونائباه يهنئون رئيس غانا بذكرى الاستقلال

      """

    expect added([
      line("3", "الخليج", "زلزال بقوة 7 درجات يضرب اليابان", "2025-08-11T19:00:00+04:00", japan),
      line("4", "الاتحاد", "هزة قوية في اليابان", "2025-08-11T19:10:00+04:00", japan),
      line(
        "5",
        "وام",
        "رئيس الدولة ونائباه يعزون رئيس نيبال في ضحايا الفيضانات",
        "2025-08-11T20:00:00+04:00",
        nepal,
      ),
    ]) == """
      Up to run 2

      NEW
      S3: 2 articles, 1 independent source
        2025-08-11 19:00 from الخليج
          زلزال بقوة 7 درجات يضرب اليابان
        2025-08-11 19:10 reprint in الاتحاد
          هزة قوية في اليابان
      S4: 1 article, 1 independent source
        2025-08-11 20:00 from وام
          رئيس الدولة ونائباه يعزون رئيس نيبال في ضحايا الفيضانات

      """

    credited = "أبوظبي (وام) {ghana} تابعونا لمعرفة المزيد."
    expect added([
      line("6", "الرؤية", "من الأرشيف: تهنئة إلى غانا", "2025-08-12T09:00:00+04:00", credited),
    ]) == """
      Up to run 3

      GROWING
      S2: 2 articles, 1 independent source, returned
        began as
          رئيس الدولة ونائباه يهنئون رئيس غانا بذكرى الاستقلال
        2025-08-12 09:00 reprint in الرؤية
          من الأرشيف: تهنئة إلى غانا

      """
  })
}

test "a teaser that's cut off before the place doesn't bring back an old earthquake"
    with scenarios {
  with_archive(() => {
    _ = added([february_quake()])
    expect added(december_quake(teaser_at: each("18:55", "20:00")))
      .starts_with("Up to run 2\n\nNEW\nS2: 2 articles, 1 independent source\n")
    expect printed("story news S1").starts_with("S1: 1 article, 1 independent source, faded\n")
  })
}
