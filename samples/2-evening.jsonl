{"id":"7732","outlet":"أخبار الساحل","published":"2026-12-14T14:00:00+04:00","headline":"تسرب من الناقلة المحترقة وراء بقعة الزيت في كلباء","body":"قالت هيئة البيئة إن بقعة الزيت التي أغلقت شاطئ كلباء مصدرها تسرب وقود من ناقلة النفط «نجمة الشرق» التي اندلع فيها حريق قبالة ميناء الفجيرة. ويعمل خفر السواحل على تطويق الناقلة بحواجز عائمة قبل أن يبلغ التلوث محمية القرم."}
{"id":"a-10","outlet":"صدى الكثبان","published":"2026-12-14T15:20:00+04:00","headline":"إخماد حريق «نجمة الشرق» واستمرار تنظيف شاطئ كلباء","body":"أخمدت قاطرات الإطفاء حريق الناقلة «نجمة الشرق» وسحبتها نحو ميناء الفجيرة، حيث يستجوب المحققون الربان والطاقم عن التسرب. وفي كلباء يواصل المتطوعون تنظيف الشاطئ من بقعة الزيت، وأنقذ خبراء البيئة سبع سلاحف."}
{"id":"104","outlet":"صوت المرفأ","published":"2026-12-14T15:50:00+04:00","headline":"احتجاز «نجمة الشرق» في الفجيرة بسبب تلوث كلباء","body":"أمرت النيابة باحتجاز ناقلة النفط «نجمة الشرق» في ميناء الفجيرة حتى انتهاء التحقيق في حريق غرفة المحركات وتسرب الزيت. ويقيم البحارة الذين أجلاهم خفر السواحل في فندق، وتطالب بلدية كلباء مالك السفينة بتكاليف تنظيف الشاطئ."}
{"id":"301","outlet":"نبض المدينة","published":"2026-12-14T16:05:00+04:00","headline":"جولة في محطات خط مترو دبي الجديد","body":"رافقنا أول رحلة تجريبية على الخط الجديد لمترو دبي، وقطع القطار المسافة من المطار إلى المدينة الجامعية في 25 دقيقة. وتقول هيئة الطرق إن المحطات ستستقبل الركاب في الربيع."}
{"id":"103","outlet":"صوت المرفأ","published":"2026-12-14T17:30:00+04:00","headline":"حريق في مستودع أثاث بعجمان","body":"سيطر الدفاع المدني في عجمان على حريق اندلع في مستودع للأثاث بالمنطقة الصناعية دون إصابات. وأخلت الشرطة المباني المجاورة، ورجحت أن يكون تماس كهربائي سبب النيران."}
{"id":"57","outlet":"منبر الواحة","published":"2026-12-14T18:00:00+04:00","headline":"أسعار النفط ترتفع مع تراجع المخزونات","body":"ارتفعت أسعار النفط في تعاملات اليوم بعد بيانات أظهرت تراجع المخزونات الأمريكية، وصعد خام برنت دولارين للبرميل، فيما يترقب المستثمرون اجتماع أوبك."}
