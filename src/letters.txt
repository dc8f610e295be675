# Each line has a letter, and then the variants that are compared as that letter.
ا أ إ آ ٱ ٲ ٳ
ي ى ئ ی ې ے ۓ
و ؤ
ه ة ۀ ہ ھ ە ۂ
ك ک ڪ

# Letters that some outlets use to spell foreign names.
ب پ
ج چ
ز ژ
ف ڤ ڥ
ق ڨ
غ گ
