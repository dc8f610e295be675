// Many reports of one event, which mustn't make its words look common.
import server/scenarios
import ../main { added, line, with_archive }

const storm_headlines: List<Text> = [
  "عاصفة دبي: أمطار غزيرة وسيول",
  "أمطار وسيول غزيرة في عاصفة دبي",
  "سيول العاصفة وأمطارها الغزيرة في دبي",
]

const storm_leads: List<Text> = [
  "ضربت عاصفة رعدية دبي فجر اليوم بأمطار غزيرة وسيول.",
  "شهدت دبي أمطارا غزيرة وسيولا مع وصول عاصفة رعدية.",
  "أغرقت السيول دبي بعد أمطار غزيرة حملتها عاصفة رعدية.",
  "تسببت العاصفة الرعدية في دبي بسيول وأمطار غزيرة.",
]

// For each report, the end of its headline and then the rest of its body.
const storm_details = """
  تربك المطار
    حولت سلطات المطار عشرات الرحلات إلى مسقط، ونام مسافرون عالقون قرب بوابات الصعود بانتظار حقائبهم.
  توقف المترو
    أوقف المشغل قطارات المترو بين محطتين، وسير حافلات بديلة لنقل الركاب إلى مكاتبهم.
  تغلق المدارس
    قررت هيئة المعرفة إغلاق المدارس والحضانات، وتأجيل امتحانات الفصل، ومتابعة الدروس عبر الإنترنت.
  تقطع الكهرباء
    انقطعت الكهرباء عن أبراج سكنية، وعمل فنيون على تجفيف المحولات وتشغيل مولدات احتياطية للمصاعد.
  تغمر الأنفاق
    امتلأت الأنفاق حتى أسقفها، واستقدمت البلدية صهاريج ومضخات عملاقة لشفط البرك المتراكمة.
  تستنفر الإسعاف
    تلقى الإسعاف مئات البلاغات، وأوصل مسعفون مريضة غسيل كلى إلى المستشفى بقارب مطاطي.
  تتلف المحاصيل
    خسر مزارعون محاصيل الطماطم والخيار، وانهارت بيوت بلاستيكية، ونفقت أغنام داخل حظائرها.
  تشل الميناء
    علق الميناء تفريغ الحاويات، وثبت الرافعات، وطلب من ربابنة السفن البقاء في المرسى الخارجي.
  ترفع مطالبات التأمين
    تتوقع شركات التأمين مطالبات قياسية، ونصح وسطاء أصحاب الوثائق بتصوير الأضرار وحفظ الفواتير.
  تملأ الفنادق
    امتلأت غرف الفنادق بأسر هجرت فللها، وقدمت منتجعات خصومات ووجبات مجانية للنزلاء.
  تلغي سباق الخيل
    ألغى المنظمون أمسية سباق الخيل لأن المضمار صار موحلا، وستعاد أثمان التذاكر للجمهور.
  تقتلع النخيل
    اقتلعت الرياح أشجار النخيل والغاف، وأزال بستانيون الجذوع والأغصان من ممرات الحدائق.
  تعطل التوصيل
    جمدت تطبيقات التوصيل الطلبات حفاظا على سلامة سائقي الدراجات، فاصطف الزبائن أمام المخابز.
  تفيض بالسدود
    فاضت بحيرة السد في حتا، وفتح مهندسون المفيض، وحذروا المتنزهين من مجاري الأودية.
  تحرك المتطوعين
    وزع متطوعون من الهلال الأحمر بطانيات وحليب أطفال وأدوية على عائلات محاصرة.
  تدخل المتاجر
    تسرب الماء من سقف مجمع تجاري، وغطى الباعة العطور والساعات والأقمشة بأغطية النايلون.
  تؤجل المحاكم
    أرجأت المحاكم جلسات القضايا المدنية، ومددت مهل الاستئناف، وأبلغت المحامين برسائل نصية.
  تحبس الصيادين
    منع خفر السواحل الصيادين من الإبحار لارتفاع الموج، فغاب الهامور عن مزاد الأسماك.
  تزحم الورش
    تكدست سيارات معطوبة أمام الورش، ويشكو ميكانيكيون نقص قطع الغيار وغلاء المحركات.
  توقف البناء
    أخلى مقاولون مواقع البناء، وفككوا السقالات، وأرجأوا صب الخرسانة لحين فحص الأساسات.
  تهدد المتحف
    نقل أمناء المتحف مخطوطات نادرة وخرائط قديمة من القبو إلى طابق علوي خشية الرطوبة.
  تضعف الاتصالات
    تراجعت تغطية الهواتف بعد تضرر كابلات الألياف، ونصب مزود الخدمة هوائيات متنقلة.
  تثير مخاوف البعوض
    نبه أطباء إلى تكاثر البعوض في المستنقعات، وبدأت حملة رش مبيدات للوقاية من الحمى.
  تشرد الحيوانات
    آوت عيادات بيطرية قططا وكلابا ضالة، وانتشل شبان جروا تشبث بمقبض باب.
  تؤخر البريد
    اعتذر البريد عن تأخر الطرود، إذ ابتلت رفوف الفرز وتعذر خروج الشاحنات.
  تفرغ المساجد
    دعت دائرة الشؤون الإسلامية المصلين إلى أداء الصلاة في منازلهم، ورفع المؤذنون النداء بذلك.
  تعطل الصرافات
    خرجت صرافات آلية عن الخدمة، وعرضت مصارف إمهال المقترضين المتعثرين في سداد الأقساط.
  تجرف الشواطئ
    جرف التيار رمال الشواطئ ومظلاتها، ورفع المنقذون رايات تحظر السباحة والغوص.
  تلغي حفلا
    اعتذرت مطربة عن حفلها في الأوبرا بعدما تعذر وصول العازفين وآلاتهم الموسيقية.
  تحطم رقما
    سجل الراصدون أعلى منسوب منذ خمسة وسبعين عاما، ونفى خبراء صلة تلقيح السحب به.
  تطفئ الإشارات
    تعطلت الإشارات الضوئية عند تقاطعات رئيسية، ونظم رجال الشرطة المرور يدويا وأسقطوا المخالفات.
  تبلل المكتبات
    فقد ناشرون آلاف الكتب والروايات في مخازنهم، ويطلبون دعما لإعادة طباعتها قبل المعرض.
  تؤجل الأعراس
    اضطر عرسان إلى تأجيل زفافهم، وتفاوض الأهالي مع القاعات على استرداد العربون.
  تطيح باللافتات
    هوت لافتات إعلانية وألواح زجاجية على الأرصفة، ويراجع مفتشون تراخيص تركيبها.
  تعزل المخيمات
    أجلت مروحية سياحا من مخيم صحراوي بعدما غاصت مركباتهم بين الكثبان.
  تبطئ المصانع
    خفضت مصانع الألمنيوم والإسمنت إنتاجها، لأن عمال الوردية الليلية لم يبلغوا الأفران.
  تغلق الجامعات
    أقفلت الجامعات مختبراتها، وأتاحت للباحثين مناقشة أطروحاتهم بالفيديو، ومددت التسجيل للمنح.
  توقف العبرات
    رست العبرات الخشبية على ضفتي الخور، وتوقف التاكسي المائي ونزهات اليخوت.
  تشعل الشائعات
    توعدت النيابة مروجي الشائعات والمقاطع المفبركة بالغرامة والحبس، وحثت على تحري الدقة.
  تكشف ضعف الصرف
    طالب مخططون بتوسعة شبكة الصرف وحفر خزانات جوفية، وقدروا الكلفة بثلاثين مليارا.
  """

const cabinet = """
  اعتمد مجلس الوزراء في دبي الميزانية العامة للاتحاد للسنة المالية المقبلة، مع زيادة مخصصات
  التعليم والصحة والإسكان.
  """

const basketball = """
  توج الوصل بكأس كرة السلة بعد فوزه على الشارقة في النهائي، وأشاد مدربه بدفاع لاعبيه في الربع
  الأخير.
  """

const gold = """
  صعد سعر الذهب في أسواق دبي اليوم مع هبوط الدولار، وأقبل المستثمرون على السبائك تحوطا من
  التضخم.
  """

const storm_is_over = """
  انحسرت السيول في دبي مساء مع ابتعاد العاصفة الرعدية وتوقف الأمطار الغزيرة، وعادت الحياة
  تدريجيا إلى طبيعتها.
  """

const more_gold = """
  واصل سعر الذهب ارتفاعه في دبي مع تراجع الدولار، وزاد طلب المستثمرين على السبائك خوفا من
  التضخم.
  """

test "forty reports of a storm are one story, which goes on growing" with scenarios {
  details = storm_details.lines()
  var reports = List<Text>(), listed = ""
  for at in 0..40 {
    (outlet, minute) = ("صحيفة {at + 1}", 8 * 60 + 30 + 5 * at)
    clock = "{(minute / 60).zero_pad(2)}:{(minute % 60).zero_pad(2)}"
    headline = "{storm_headlines[at % 3]} {details[2 * at]}"
    body = "{storm_leads[at % 4]} {details[2 * at + 1].trim()}"
    reports.push(line("{at + 1}", outlet, headline, "2026-04-16T{clock}:00+04:00", body))
    listed.add("  2026-04-16 {clock} from {outlet}\n    {headline}\n")
  }

  with_archive(() => {
    expect added(
      reports + [
        line("41", "البيان", "مجلس الوزراء يعتمد الميزانية", "2026-04-16T08:00:00+04:00", cabinet),
        line("42", "الخليج", "الوصل يتوج بكأس السلة", "2026-04-16T08:10:00+04:00", basketball),
        line("43", "الاتحاد", "الذهب يصعد إلى ذروة جديدة", "2026-04-16T08:20:00+04:00", gold),
      ]
    ) == """
      Up to run 1

      NEW
      S4: 40 articles, 40 independent sources
      {listed.trim_end()}
      S1: 1 article, 1 independent source
        2026-04-16 08:00 from البيان
          مجلس الوزراء يعتمد الميزانية
      S2: 1 article, 1 independent source
        2026-04-16 08:10 from الخليج
          الوصل يتوج بكأس السلة
      S3: 1 article, 1 independent source
        2026-04-16 08:20 from الاتحاد
          الذهب يصعد إلى ذروة جديدة

      """

    expect added([
      line(
        "44",
        "الرؤية",
        "دبي تتعافى من سيول العاصفة وأمطارها الغزيرة",
        "2026-04-16T18:00:00+04:00",
        storm_is_over,
      ),
      line(
        "45",
        "البيان",
        "الذهب يواصل الصعود بعد ذروة الصباح",
        "2026-04-16T18:10:00+04:00",
        more_gold,
      ),
    ]) == """
      Up to run 2

      GROWING
      S4: 41 articles, 41 independent sources
        began as
          عاصفة دبي: أمطار غزيرة وسيول تربك المطار
        2026-04-16 18:00 from الرؤية
          دبي تتعافى من سيول العاصفة وأمطارها الغزيرة
      S3: 2 articles, 2 independent sources
        began as
          الذهب يصعد إلى ذروة جديدة
        2026-04-16 18:10 from البيان
          الذهب يواصل الصعود بعد ذروة الصباح

      """
  })
}
