في من إلى على عن مع حتى منذ بين عند لدى ضد نحو حول دون عبر خلال بعد قبل فوق تحت أمام ضمن وسط إثر
أن إن أنه أنها أنهم بأن بأنه لأن لكن لكنه بل أو أم ثم إذ إذا لو كي حيث كما بينما فيما مما عندما
لا لم لن ما ليس ليست قد لقد سوف هل إلا غير سوى أيضا فقط جدا كذلك أما
هو هي هم هن هما أنا نحن أنت هذا هذه هذان هؤلاء ذلك تلك هنا هناك الذي التي الذين اللذان اللتان
له لها لهم به بها بهم فيه فيها منه منها منهم عليه عليها عليهم عنه عنها إليه إليها معه معها
كل بعض أي جميع عدة عدد أحد إحدى آخر أخرى أكثر أقل مثل نفسه ذات
كان كانت كانوا يكون تكون تم تمت يتم سيتم يمكن
قال قالت يقول أضاف أضافت أكد أكدت أوضح أوضحت أشار أشارت ذكر ذكرت أفاد أفادت أعلن أعلنت مشيرا مؤكدا
وفق وفقا بحسب حسب بسبب بشأن أجل جانب بيان تصريح عاجل فيديو بالفيديو صور بالصور
اليوم أمس غدا يوم الآن صباح مساء الماضي الماضية المقبل المقبلة الجاري الحالي
السبت الأحد الاثنين الثلاثاء الأربعاء الخميس الجمعة
