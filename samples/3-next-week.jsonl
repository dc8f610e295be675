{"id":"7790","outlet":"أخبار الساحل","published":"2026-12-22T10:00:00+04:00","headline":"تمديد معرض المخطوطات في الشارقة بعد إقبال كبير","body":"قرر منظمو معرض المخطوطات النادرة في الشارقة تمديده شهراً بعد أن تجاوز زواره 40 ألفاً، وكانت النسخة الأندلسية من كتاب الزهراوي في الطب أكثر المعروضات جذباً للجمهور."}
{"id":"340","outlet":"نبض المدينة","published":"2026-12-22T11:30:00+04:00","headline":"ضباب كثيف يؤخر رحلات مطار دبي","body":"تسبب ضباب كثيف في تأخير 30 رحلة في مطار دبي وتحويل أخرى، ودعت الشرطة السائقين إلى خفض السرعة على الطرق، ونصح المطار الركاب بمراجعة شركات الطيران."}
