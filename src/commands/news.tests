// The news that's used by the tests of more than one subject.
import ../main { line, line_at }

pub const morning: [u8] = embed "../../samples/1-morning.jsonl"
pub const evening: [u8] = embed "../../samples/2-evening.jsonl"

// The lines of a sample at these positions.
pub fn lines_of(sample: [u8], positions: [Size]) -> List<Text> {
  lines = sample.utf8_lossy().lines().map(text => "{text}\n")
  positions.map(at => lines[at])
}

pub const japan = """
  سجلت محطات الشبكة الوطنية لرصد الزلازل التابعة للمركز الوطني للأرصاد زلزالا بقوة 7 درجات
  على مقياس ريختر في اليابان عند الساعة 18:22 حسب التوقيت المحلي لدولة الإمارات. وأكد المركز
  أن الزلزال لم يشعر به السكان وليس له أي تأثير في الدولة.
  """

pub const flash = """
  أعلنت مطارات دبي تعليق جميع الرحلات القادمة مؤقتا بسبب العاصفة الرعدية التي تضرب الإمارة
  منذ الفجر
  """

pub const flash_in_full = """
  دبي (وكالات) أعلنت مطارات دبي تعليق جميع الرحلات القادمة مؤقتا بسبب العاصفة الرعدية التي
  تضرب الإمارة منذ الفجر. وحولت سبع وعشرون طائرة إلى مسقط والدوحة، بينما تواصل الطائرات
  المغادرة إقلاعها بتأخير يصل إلى ساعتين. ونصحت الشركة المسافرين بعدم التوجه إلى المطار قبل
  تأكيد الحجز، وباستخدام المترو لأن المياه غمرت الطرق المؤدية إلى المبنى الثالث.
  """

const metro = """
  بدأت هيئة الطرق والمواصلات في دبي التشغيل التجريبي لخط المترو الجديد الذي يضم 14 محطة
  ويربط المطار بالمدينة الجامعية، ويتوقع أن ينقل 200 ألف راكب يومياً عند افتتاحه.
  """

const ajman_fire = """
  سيطر الدفاع المدني في عجمان على حريق اندلع في مستودع للأثاث بالمنطقة الصناعية دون إصابات.
  وأخلت الشرطة المباني المجاورة، ورجحت أن يكون تماس كهربائي سبب النيران.
  """

pub fn roundup_and_fire() -> List<Text> {
  [
    line_at("18:30", "roundup", "البيان", "أبرز أخبار اليوم", "{metro} {ajman_fire}"),
    line_at("18:40", "fire", "الاتحاد", "حريق في مستودع أثاث بعجمان", ajman_fire),
    line_at("18:50", "fire-copy", "الخليج", "النيران تلتهم مستودعاً في عجمان", ajman_fire),
  ]
}

const ruler = """
  صاحب السمو الشيخ محمد بن راشد آل مكتوم نائب رئيس الدولة رئيس مجلس الوزراء حاكم دبي رعاه
  الله
  """

const hospital = """
  مستشفى لعلاج سرطان الأطفال يتسع لمئتي سرير ويضم وحدة لزراعة النخاع ومختبراً للجينات
  وصيدلية آلية. ويعمل في المستشفى تسعون طبيباً وثلاثمئة ممرضة، ويقدم العلاج الكيميائي
  والإشعاعي مجاناً للأسر المحتاجة. وتفقد سموه غرف العمليات وقسم الطوارئ وحديقة الألعاب،
  وتحدث إلى أطفال تعافوا من المرض، وشكر المتبرعين الذين مولوا البناء على مدى أربع سنوات.
  """

const camels = """
  الشوط الختامي لسباق الهجن في ميدان المرموم بمشاركة خمسمئة مطية من السعودية وعمان وقطر.
  وفازت الناقة «شواهين» بالسيف الذهبي بعدما قطعت ثمانية كيلومترات في اثنتي عشرة دقيقة، وحلت
  «غزلان» ثانية بفارق ضئيل. وامتلأت المدرجات بالملاك والمضمرين وعشاق الهجن، وأعلنت اللجنة
  المنظمة مضاعفة جوائز الموسم المقبل وإضافة أشواط للناشئين ومزاد للسلالات الأصيلة.
  """

pub fn hospital_opens(clock: Str) -> Text {
  headline = "افتتاح مستشفى جديد لعلاج سرطان الأطفال"
  line_at(clock, "hospital", "وام", headline, "افتتح {ruler} {hospital}")
}

pub fn teaser_and_camels() -> List<Text> {
  [
    line_at("18:10", "teaser", "الرؤية", "مستشفى جديد للأطفال", "افتتح {ruler}..."),
    line_at(
      "18:20",
      "camels",
      "الخليج",
      "ختام سباق الهجن في ميدان المرموم",
      "شهد {ruler} {camels}",
    ),
  ]
}

const quake_form = """
  أعلن المركز الوطني للأرصاد في بيان صدر عنه صباح اليوم أن محطات الشبكة الوطنية لرصد الزلازل
  التابعة له في مختلف مناطق الدولة سجلت زلزالاً
  """

const in_iran = "بقوة 5 درجات في جنوب إيران قرب شيراز، ولم يشعر به السكان وليس له أي تأثير."
const in_japan = "بقوة 7 درجات في غرب اليابان قرب أوساكا، ولم يشعر به السكان وليس له أي تأثير."

pub fn february_quake() -> Text {
  line("iran", "وام", "زلزال في إيران", "2026-02-01T08:00:00+04:00", "{quake_form} {in_iran}")
}

pub fn december_quake(teaser_at: Str) -> List<Text> {
  [
    line_at(teaser_at, "japan-teaser", "الرؤية", "زلزال في اليابان", "{quake_form}..."),
    line_at("19:00", "japan", "وام", "زلزال في اليابان", "{quake_form} {in_japan}"),
  ]
}

pub fn oil_rises_again() -> Text {
  body = "واصلت أسعار النفط ارتفاعها مع تراجع المخزونات، وصعد خام برنت قبل اجتماع أوبك."
  line_at("20:00", "oil", "البيان", "أسعار النفط تواصل الارتفاع", body)
}
