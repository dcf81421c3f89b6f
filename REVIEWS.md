# Reviews

## 2027-01-09, at 41b5ae6
`<U+043E>` stands for that one character.

### What I tried
- The built program on a terminal: encoded names, dialogs, tiny screens, signals, large and slow
  pastes, links and pipes, and a reply file that changed while it was open.
- Eighteen kinds of large or repetitive message, of up to about a megabyte. No key took 3 s. A paste
  of 44 MB came through exactly but took 141 s, which I don't count, as no message is that long.
- Through a caller that isn't committed: ordinary text in many scripts, and about 200,000 random
  misspellings of names. None panicked or got a wrong position, and none of the 46,000 that
  were made from lookalikes and invisible characters was missed.

I found no wrong decoding. There are two bugs.

### Bug 1: once one copy of a name is cleaned, the customer is told that her two copies differ
**Input.** The message is `I typed sh<U+043E>p.com and sh<U+043E>p.com again`. The account is empty,
or has only another name, such as `pay.net`. Press Ctrl-K, Enter and Ctrl-E, and then Ctrl-N and
Ctrl-E.

**Right answer.** She sent the same name twice, with U+043E at columns 11 and 24. The reply mustn't
say that the two differ, or that column 11 of her message has any other code. SPEC.md says that
every explanation gives the exact position and code of each differing character, as does rule 5 of
NOTES.md. README.md lets a name be quoted as it stands, but no owner would want a false statement
about what she sent.

**What it did.** With no warning, the reply gives two different codes for line 1, column 11:

    "shоp.com" in your message (line 1, column 9) isn't quite what it seems:
    - Character 3 (line 1, column 11) is U+043E, Cyrillic small letter o, among Latin letters. It looks like U+006F, Latin small letter o.
    "shоp.com" in your message (line 1, column 22) looks like "shop.com" in your message (line 1, column 9), but they differ:
    - In the first, character 3 (line 1, column 24) is U+043E, Cyrillic small letter o. In the second, character 3 (line 1, column 11) is U+006F, Latin small letter o.

With `sh<U+200B>op.com` twice, it gives U+200B at column 11, and then says that nothing is there in
that name. With `shop.com` on the account, the reply to the first message is right.

### Bug 2: a reply is lost without warning if its file changes while the program is open
**Input.** Run with `--reply r.txt`, type `mine` in the reply, and press Ctrl-S. From elsewhere,
remove r.txt or put other text in it. Press Ctrl-Q.

**Right answer.** The reply that's on the screen is saved or printed, or the agent is warned.
README.md says that "the reply is saved when the program ends", and rule 6 of NOTES.md that quitting
doesn't lose it.

**What it did.** It exited with 0 and printed nothing. The file was still missing, or still had the
other text, so `mine` was nowhere.

Two windows with the same `--reply r.txt` lose a reply too. Type `AAA` in one and `BBB` in the
other, and quit them in that order. Both exit with 0 and say nothing, and the file has only `BBB`.

### For the owner to decide
README.md or NOTES.md allows each of these, but each could mislead a customer or cost the agent
work. I saw them all.

1. **Should these be called the same?** Ctrl-R says "same" for each, and the row's paragraph tells
   her that the name matches. Yet `secure-paypal.com`, with one hyphen, is "longer".

   | On the account | In the message |
   |-|-|
   | `paypal.com` | `secure--paypal.com` |
   | `bob@shop.com` | `ann+bob@shop.com` |
   | `brien@x.com` | `o'brien@x.com` |
   | `@ann` | `@ann_` |
   | `shop.net` | `shop.net<U+3002>evil<U+3002>org` |
   | `田中一` | `田中一郎` |
   | `shop.com` | `shop.com<U+00A0>` |

2. **Should Ctrl-D decode a piece of a name that an invisible character has cut?** At the start of
   `xn--80ak6a<U+00AD>a92e.com`, it tells her that `xn--80ak6a` stands for the Cyrillic `аре`.
   Without the soft hyphen, the name stands for `аррӏе.com`.
3. **Should Ctrl-D read the name as she sent it?** This is the open question in NOTES.md. Once
   `xn--mnchen-3y<U+0430>.de` is cleaned, the reply says that `xn--mnchen-3ya.de` "in your message"
   stands for `münchen.de`, though she never sent that. It's much like bug 1.
4. **Should a stray key in the message forget what she sent?** With `shop.com` on file, clean
   `sh<U+043E>p.com`, type `x` and press Backspace. The message looks as it did, but Ctrl-R now says
   "same", and its paragraph tells her that the name matches.
5. **Should a mixed word that can only be read as Cyrillic be taken as Latin?** In `Cпacибo`, whose
   C, a, c and o are Latin, the explanation blames the three right letters. Cleaning starts ticked,
   and gives `Cпacи6o`, with a digit. Cleaning `5<U+00B5>m` makes a mixed word of one that wasn't.
6. **Should two carriage returns in a paste always be two lines?** tmux pastes CR LF as CR CR. So
   after pasting `Hi`, `my name is` and `sh<U+043E>p.com` with CR LF between them, she's told line 5
   for what's on her line 3.
7. **Should a reply with no `--reply` file outlive its window?** If the terminal closes, there's
   nowhere to print it, and it's lost.
