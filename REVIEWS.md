# Reviews

## 2027-01-09, at 41b5ae6
`<U+043E>` stands for that one character.

### What I tried
- The built program on a terminal: encoded names, dialogs, tiny screens, signals, large and slow
  pastes, links and pipes, and a reply file that changed while it was open.
- Eighteen kinds of large or repetitive message, of up to about a megabyte. No key took 3 s. A paste
  of 44 MB came through exactly but took 141 s, which I don't count, as no message is that long.
- Through a caller that isn't committed: ordinary text in many scripts, and about 200,000 random
  misspellings of names. None panicked or got a wrong position, and none of the 46,000 that
  were made from lookalikes and invisible characters was missed.

I found no wrong decoding. There are two bugs.

### Bug 1: once one copy of a name is cleaned, the customer is told that her two copies differ
**Input.** The message is `I typed sh<U+043E>p.com and sh<U+043E>p.com again`. The account is empty,
or has only another name, such as `pay.net`. Press Ctrl-K, Enter and Ctrl-E, and then Ctrl-N and
Ctrl-E.

**Right answer.** She sent the same name twice, with U+043E at columns 11 and 24. The reply mustn't
say that the two differ, or that column 11 of her message has any other code. SPEC.md says that
every explanation gives the exact position and code of each differing character, as does rule 5 of
NOTES.md. README.md lets a name be quoted as it stands, but no owner would want a false statement
about what she sent.

**What it did.** With no warning, the reply gives two different codes for line 1, column 11:

    "shоp.com" in your message (line 1, column 9) isn't quite what it seems:
    - Character 3 (line 1, column 11) is U+043E, Cyrillic small letter o, among Latin letters. It looks like U+006F, Latin small letter o.
    "shоp.com" in your message (line 1, column 22) looks like "shop.com" in your message (line 1, column 9), but they differ:
    - In the first, character 3 (line 1, column 24) is U+043E, Cyrillic small letter o. In the second, character 3 (line 1, column 11) is U+006F, Latin small letter o.

With `sh<U+200B>op.com` twice, it gives U+200B at column 11, and then says that nothing is there in
that name. With `shop.com` on the account, the reply to the first message is right.

### Bug 2: a reply is lost without warning if its file changes while the program is open
**Input.** Run with `--reply r.txt`, type `mine` in the reply, and press Ctrl-S. From elsewhere,
remove r.txt or put other text in it. Press Ctrl-Q.

**Right answer.** The reply that's on the screen is saved or printed, or the agent is warned.
README.md says that "the reply is saved when the program ends", and rule 6 of NOTES.md that quitting
doesn't lose it.

**What it did.** It exited with 0 and printed nothing. The file was still missing, or still had the
other text, so `mine` was nowhere.

Two windows with the same `--reply r.txt` lose a reply too. Type `AAA` in one and `BBB` in the
other, and quit them in that order. Both exit with 0 and say nothing, and the file has only `BBB`.

### For the owner to decide
README.md or NOTES.md allows each of these, but each could mislead a customer or cost the agent
work. I saw them all.

1. **Should these be called the same?** Ctrl-R says "same" for each, and the row's paragraph tells
   her that the name matches. Yet `secure-paypal.com`, with one hyphen, is "longer".

   | On the account | In the message |
   |-|-|
   | `paypal.com` | `secure--paypal.com` |
   | `bob@shop.com` | `ann+bob@shop.com` |
   | `brien@x.com` | `o'brien@x.com` |
   | `@ann` | `@ann_` |
   | `shop.net` | `shop.net<U+3002>evil<U+3002>org` |
   | `田中一` | `田中一郎` |
   | `shop.com` | `shop.com<U+00A0>` |

2. **Should Ctrl-D decode a piece of a name that an invisible character has cut?** At the start of
   `xn--80ak6a<U+00AD>a92e.com`, it tells her that `xn--80ak6a` stands for the Cyrillic `аре`.
   Without the soft hyphen, the name stands for `аррӏе.com`.
3. **Should Ctrl-D read the name as she sent it?** This is the open question in NOTES.md. Once
   `xn--mnchen-3y<U+0430>.de` is cleaned, the reply says that `xn--mnchen-3ya.de` "in your message"
   stands for `münchen.de`, though she never sent that. It's much like bug 1.
4. **Should a stray key in the message forget what she sent?** With `shop.com` on file, clean
   `sh<U+043E>p.com`, type `x` and press Backspace. The message looks as it did, but Ctrl-R now says
   "same", and its paragraph tells her that the name matches.
5. **Should a mixed word that can only be read as Cyrillic be taken as Latin?** In `Cпacибo`, whose
   C, a, c and o are Latin, the explanation blames the three right letters. Cleaning starts ticked,
   and gives `Cпacи6o`, with a digit. Cleaning `5<U+00B5>m` makes a mixed word of one that wasn't.
6. **Should two carriage returns in a paste always be two lines?** tmux pastes CR LF as CR CR. So
   after pasting `Hi`, `my name is` and `sh<U+043E>p.com` with CR LF between them, she's told line 5
   for what's on her line 3.
7. **Should a reply with no `--reply` file outlive its window?** If the terminal closes, there's
   nowhere to print it, and it's lost.

## 2027-01-09, a second review, at 5e62773
The code is as it was, so the two bugs and seven questions above still stand.

### What I tried
- The built program on a terminal: names on the account that look like each other, cleaning the
  account, replacing a cleaned message, emoji and Indic text under the caret, long dialogs, resizing
  with one open, and redirected input and output.
- Thirteen large accounts, such as 20,000 names, or the same long text in both boxes. The slowest
  step was Ctrl-R and Enter, at 6 s, with 20,000 names in each box.
- Through a caller that isn't committed: 300,000 random names made of marks, invisible characters,
  ligatures, emoji and many scripts, each found, checked, explained and cleaned. Two hit bug 5.

There are five more bugs. I saw each in the built program.

### Bug 1: the check ignores a name's last, invisible character if a letter or digit comes next
**Input.** Press Ctrl-R, `a` and Enter for each of these. U+E0100 picks the form of 辻 that some
families use, and U+FE0F is part of the usual red heart.

| | On the account | The message |
|-|-|-|
| a | `高辻` | `高辻<U+E0100>090-1234-5678` |
| b | `山田` | `I am 山田<U+200B>san` |
| c | `Anna❤<U+FE0F>` | `My name is Anna❤<U+FE0F>and it fails` |

**Right answer.** "Looks alike" for a and b, with the invisible character's code, and "same" for c.
NOTES.md says that a spelling "takes in invisible characters at its ends", and rule 10 that a name
is the same just when she sent it character for character. With a space after the invisible
character, the program gets a and c right.

**What it did.** For a and b, the reply says that her name matches, and a has no finding either:

    "高辻" in your message (line 1, column 1) matches "高辻" on your account.

For c, the row starts ticked and says "looks alike". Its paragraph has this, and so does Ctrl-E's,
though she sent U+FE0F at column 17:

    - In your message, nothing is there. On your account, character 6 is U+FE0F, variation selector-16, which is invisible.

### Bug 2: cleaning turns one good name on the account into another
**Input.** The account has `Yildiz` and then `Yıldız`, with the Turkish dotless ı. The message is
`I am Yıldız`. With nothing selected, press Ctrl-K and Enter, and then Ctrl-R and Enter.

**Right answer.** Nothing is offered, and the check still says that `Yıldız` is the same. Neither
name has an odd character, and NOTES.md says that "cleaning leaves a name that's just as the account
has it, unless it has an odd character", even if it looks like another name there.

**What it did.** Ctrl-K went to the account, and offered both changes of ı to i, ticked. The account
then had `Yildiz` twice. The reply told her that her correctly spelled name differs from the one on
file, and asked her to type `Yildiz`. The same happens with Latin `cop.ru` and Cyrillic `сор.ru`.

### Bug 3: after an emoji with a skin tone, the caret is drawn on the wrong character
**Input.** The message is `<U+1F44D><U+1F3FD> shop.com`, which begins with a thumbs-up. Press Right
three times, and then Delete.

**Right answer.** The caret is drawn on the `s`, since that's what the keys act on.

**What it did.** The caret was drawn on the `o`, and Delete took the `s`. The status line was right.
The caret is two more cells off for each such emoji on the row. That's in the program's own output,
so it isn't the terminal's doing.

### Bug 4: a lookalike isn't listed if a hidden line break parts the account's names
**Input.** Paste `田中<U+2028>山口太郎` into the account. The message is `私は山<U+30ED>太郎です`,
with Katakana ロ for 口.

**Right answer.** A finding sets `山ロ太郎` against `山口太郎`, as it does with a line feed there.
NOTES.md says that "a hidden line break such as CR ends a name too", and rule 4 that lookalikes are
shown together.

**What it did.** The only finding was the U+2028 itself.

### Bug 5: answering the check panics on a Korean syllable with an accent inside it
This one is unlikely, since the name on file needs the accent too.

**Input.** The account has `<U+AC00><U+0301>`, and the message is `<U+1100><U+0301><U+1161>`. Press
Ctrl-R, which says "close" and ticks the row, and then Enter.

**Right answer.** A paragraph gives the characters that differ, by rule 11 of NOTES.md.

**What it did.** It said "A bug stopped the last change", and added nothing, even for other ticked
rows. On quitting, it printed the panic "two spellings differ in some way".

### For the owner to decide
README.md or NOTES.md allows each of these, or is silent. I saw them all.

1. **Should pasting her corrected name count as a new message?** With `shop.com` on file, clean the
   message `sh<U+043E>p.com`. She then types it properly, so press Ctrl-A and paste her new
   `shop.com`. Ctrl-R still says "looks alike", and tells her again that she sent U+043E.
2. **Should she be told that a name matches once only our copy has been cleaned?** The account has
   `shop.com` with a space after it, and the message is `It is shop.com`. After Ctrl-K and Enter,
   the check's paragraph says that it "matches", though the real record still has the space.
3. **Should cleaning go toward the nearest name on file?** With `Yildiz` and `Yıldız` both there,
   Ctrl-A, Ctrl-K and Enter make the message `Yıldız<U+200B>` into `Yildiz`, and the explanation
   blames both ı. Removing the U+200B would have matched her other name.
4. **Should a second cleaning drop the first one's explanation?** In `sh<U+043E>p.com and
   p<U+0430>y.net`, clean one name and then the other. Ctrl-E explains only `pay.net`, and the first
   is no longer a finding.
5. **Should the check end like this?** For a Persian name with its usual non-joiner, she's
   asked to type it by hand with `[U+200C]` in it. For `μtorrent` against `μTorrent`, she's told
   that "ours needs correcting", though only her capital is wrong.
6. **Should the Japanese long vowel ー join names as a hyphen does?** With `田中` on file,
   `マネージャー田中です` ("this is Manager Tanaka") is "longer", and her job title is "extra text".
7. **Should a foreign letter among digits stand out?** Unless its lookalike is there too,
   `Order 1<U+041E>5` has no finding.
8. **Should the dialogs work in a short window?** At 80 by 16, with eight names that each have a
   row, Down, End and Page Down don't bring the check's last row into view, yet Enter answers it. At
   80 by 12, the last of fourteen changes in a cleaning stays out of view too.
