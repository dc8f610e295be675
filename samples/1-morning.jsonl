{"id":"101","outlet":"صوت المرفأ","published":"2026-12-14T06:10:00+04:00","headline":"حريق في ناقلة نفط قبالة الفجيرة وإجلاء طاقمها","body":"اندلع حريق فجر اليوم في غرفة محركات ناقلة النفط «نجمة الشرق» على بعد عشرة أميال من ميناء الفجيرة، وأجلت زوارق خفر السواحل طاقمها المؤلف من 24 بحاراً دون إصابات. وقالت إدارة الميناء إن قاطرات الإطفاء ما زالت تكافح النيران، وإن حركة الملاحة لم تتأثر. وكانت الناقلة في طريقها إلى سنغافورة حين أطلق ربانها نداء استغاثة."}
{"id":"7731","outlet":"أخبار الساحل","published":"2026-12-14T06:25:00+04:00","headline":"عـــاجل: إنقاذُ 24 بحّاراً من ناقلةٍ مشتعلة","body":"الفجيرة (وكالات) - اندلع حَرِيـــقٌ فجر اليوم في غرفة محركات ناقلة النفط «نجمة الشرق» على بعد عشرة اميال من ميناء الفجيرة، واجلت زوارق خفر السواحل طاقمها المؤلف من ٢٤ بحاراً دون اصابات. وقالت ادارة الميناء ان قاطرات الاطفاء ما زالت تكافح النيران، وان حركة الملاحة لم تتاثر. وكانت الناقلة في طريقها الى سنغافورة حين اطلق ربانها نداء استغاثة."}
{"id":"55","outlet":"منبر الواحة","published":"2026-12-14T06:40:00+04:00","headline":"النيران تشتعل فى ناقلة قرب ميناء الفجيرة","body":"اندلع حريق فجر اليوم في غرفة محركات ناقلة النفط «نجمة الشرق» على بعد عشرة أميال من ميناء الفجيرة، وأجلت زوارق خفر السواحل طاقمها المؤلف من 24 بحاراً دون إصابات. وقالت إدارة الميناء إن قاطرات الإطفاء ما زالت تكافح النيران، وإن حركة الملاحة لم تتأثر. تابعونا لمعرفة المزيد."}
{"id":"a-9","outlet":"صدى الكثبان","published":"2026-12-14T07:30:00+04:00","headline":"بحارة «نجمة الشرق» يروون لحظات الحريق","body":"وصل طاقم الناقلة «نجمة الشرق» إلى ميناء الفجيرة على متن زورق لخفر السواحل. وروى كبير المهندسين لمراسلنا أن الدخان ملأ غرفة المحركات خلال دقائق، وأن الربان أمر البحارة بمغادرة السفينة بعد فشل محاولات إطفاء الحريق."}
{"id":"102","outlet":"صوت المرفأ","published":"2026-12-14T08:00:00+04:00","headline":"دبي تبدأ التشغيل التجريبي لخط المترو الجديد","body":"بدأت هيئة الطرق والمواصلات في دبي التشغيل التجريبي لخط المترو الجديد الذي يضم 14 محطة ويربط المطار بالمدينة الجامعية، ويتوقع أن ينقل 200 ألف راكب يومياً عند افتتاحه."}
{"id":"300","outlet":"نبض المدينة","published":"2026-12-14T08:45:00+04:00","headline":"بقعة زيت تغلق شاطئ كلباء","body":"أغلقت بلدية كلباء الشاطئ أمام الزوار بعد ظهور بقعة زيت مجهولة المصدر قرب محمية أشجار القرم. ونشرت هيئة البيئة حواجز عائمة لحماية السلاحف، وبدأ متطوعون تنظيف الرمال من التلوث."}
{"id":"56","outlet":"منبر الواحة","published":"2026-12-14T09:15:00+04:00","headline":"معرض الشارقة للمخطوطات يفتح أبوابه","body":"افتتح في الشارقة معرض للمخطوطات النادرة يضم 300 مخطوطة في الفلك والطب، بينها نسخة أندلسية من كتاب الزهراوي تعرض للمرة الأولى، ويستمر المعرض عشرة أيام."}
