# Common lookalikes. Each line has a character's code, the character that it passes for, and its
# Unicode name. Where two of one alphabet pass for the same letter, cleaning uses the first.
# Accented, full-width and mathematical letters aren't listed, since they follow from these.

# Cyrillic
0430 a Cyrillic small letter a
0441 c Cyrillic small letter es
0501 d Cyrillic small letter komi de
0435 e Cyrillic small letter ie
04BB h Cyrillic small letter shha
0456 i Cyrillic small letter Byelorussian-Ukrainian i
0458 j Cyrillic small letter je
04CF l Cyrillic small letter palochka
043E o Cyrillic small letter o
0440 p Cyrillic small letter er
051B q Cyrillic small letter qa
0455 s Cyrillic small letter dze
0475 v Cyrillic small letter izhitsa
051D w Cyrillic small letter we
0445 x Cyrillic small letter ha
0443 y Cyrillic small letter u
04AF y Cyrillic small letter straight u
043A k Cyrillic small letter ka
0410 A Cyrillic capital letter A
0412 B Cyrillic capital letter ve
0421 C Cyrillic capital letter es
0415 E Cyrillic capital letter ie
050C G Cyrillic capital letter komi sje
041D H Cyrillic capital letter en
0406 I Cyrillic capital letter Byelorussian-Ukrainian I
04C0 I Cyrillic letter palochka
0408 J Cyrillic capital letter je
041A K Cyrillic capital letter ka
041C M Cyrillic capital letter em
041E O Cyrillic capital letter O
0420 P Cyrillic capital letter er
051A Q Cyrillic capital letter qa
0405 S Cyrillic capital letter dze
0422 T Cyrillic capital letter te
0474 V Cyrillic capital letter izhitsa
051C W Cyrillic capital letter we
0425 X Cyrillic capital letter ha
0423 Y Cyrillic capital letter U
04AE Y Cyrillic capital letter straight U
0417 3 Cyrillic capital letter ze
0431 6 Cyrillic small letter be

# Greek
03B1 a Greek small letter alpha
03F2 c Greek lunate sigma symbol
03B9 i Greek small letter iota
03F3 j Greek letter yot
03BA k Greek small letter kappa
03BF o Greek small letter omicron
03C1 p Greek small letter rho
03C5 u Greek small letter upsilon
03BD v Greek small letter nu
03C7 x Greek small letter chi
03B3 y Greek small letter gamma
0391 A Greek capital letter alpha
0392 B Greek capital letter beta
03F9 C Greek capital lunate sigma symbol
0395 E Greek capital letter epsilon
03DC F Greek letter digamma
0397 H Greek capital letter eta
0399 I Greek capital letter iota
037F J Greek capital letter yot
039A K Greek capital letter kappa
039C M Greek capital letter mu
039D N Greek capital letter nu
039F O Greek capital letter omicron
03A1 P Greek capital letter rho
03A4 T Greek capital letter tau
03A7 X Greek capital letter chi
03A5 Y Greek capital letter upsilon
0396 Z Greek capital letter zeta
0393 Г Greek capital letter gamma
03A0 П Greek capital letter pi
03A6 Ф Greek capital letter phi

# Armenian
0581 g Armenian small letter co
0570 h Armenian small letter ho
0578 n Armenian small letter vo
0585 o Armenian small letter oh
0566 q Armenian small letter za
057D u Armenian small letter seh
053C L Armenian capital letter liwn
0555 O Armenian capital letter oh
054F S Armenian capital letter tiwn
054D U Armenian capital letter seh

# Cherokee
13AA A Cherokee letter go
13F4 B Cherokee letter yv
13DF C Cherokee letter tli
13A0 D Cherokee letter a
13AC E Cherokee letter gv
13C0 G Cherokee letter nah
13BB H Cherokee letter mi
13AB J Cherokee letter gu
13E6 K Cherokee letter tso
13DE L Cherokee letter tle
13B7 M Cherokee letter lu
13E2 P Cherokee letter tlv
13DA S Cherokee letter du
13A2 T Cherokee letter i
13D9 V Cherokee letter do
13B3 W Cherokee letter la
13C3 Z Cherokee letter no

# Latin letters that pass for other Latin letters
0251 a Latin small letter alpha
0261 g Latin small letter script g
0131 i Latin small letter dotless i
0269 i Latin small letter iota
0237 j Latin small letter dotless j
01C0 l Latin letter dental click
1D04 c Latin letter small capital C
1D0F o Latin letter small capital O
A731 s Latin letter small capital S
1D1C u Latin letter small capital U
1D20 v Latin letter small capital V
1D21 w Latin letter small capital W
1D22 z Latin letter small capital Z
0110 Ð Latin capital letter D with stroke

# Letters and digits of other scripts
05D5 l Hebrew letter vav
05DF l Hebrew letter final nun
05E1 o Hebrew letter samekh
0661 l Arabic-Indic digit one
0665 o Arabic-Indic digit five
06F1 l extended Arabic-Indic digit one
06F5 o extended Arabic-Indic digit five
0966 o Devanagari digit zero
0E50 o Thai digit zero
0ED0 o Lao digit zero
101D o Myanmar letter wa
3007 O ideographic number zero

# Pairs within Arabic and within Japanese
06A9 ك Arabic letter keheh
06CC ي Arabic letter Farsi yeh
30AB 力 Katakana letter ka
30A8 工 Katakana letter e
30ED 口 Katakana letter ro
30CB 二 Katakana letter ni
30BF 夕 Katakana letter ta
30C8 卜 Katakana letter to

# Signs
2010 - hyphen
2011 - non-breaking hyphen
2012 - figure dash
2013 - en dash
2212 - minus sign
02D7 - modifier letter minus sign
FE63 - small hyphen-minus
30FC - Katakana-Hiragana prolonged sound mark
2024 . one dot leader
FE52 . small full stop
2018 ' left single quotation mark
2019 ' right single quotation mark
02BC ' modifier letter apostrophe
2032 ' prime
00B4 ' acute accent
FE6B @ small commercial at
2044 / fraction slash
2215 / division slash
2236 : ratio
0589 : Armenian full stop
A789 : modifier letter colon
