# Invisible Character Inspector

A support reply editor for the terminal. It exposes hidden marks and lookalike letters in pasted
text, and explains why two names that look the same don't match.

```
╭ Message ─────────────────────────────────╮╭ Finding 1 of 1 ──────────────────╮
│My domain is pаypal‹ZWSP›.com             ││Looks like paypal.com (account)   │
│                                          ││> pаypal‹ZWSP›.com (1:14)         │
```

## Running it

    stet build
    printf 'My domain is p\320\260ypal\342\200\213.com\n' > tmp/message.txt
    tmp/main tmp/message.txt --account paypal.com --reply tmp/reply.txt

Press Ctrl-K and Enter to clean the name, Ctrl-E to explain it, and Ctrl-Q to quit. tmp/reply.txt
then has this:

    "pаypal[U+200B].com" in your message (line 1, column 14) looks like "paypal.com" on your account, but they differ:
    - In your message, character 2 (line 1, column 15) is U+0430, Cyrillic small letter a. On your account, character 2 is U+0061, Latin small letter a.
    - In your message, character 7 (line 1, column 20) is U+200B, zero width space, which is invisible. On your account, nothing is there.

Every argument is optional, since you can paste into the Message and Account boxes. The message's
file is never changed. The reply is saved when the program ends, or printed if it has no file.

| Key | What it does |
|-|-|
| Tab, Shift-Tab | Go between the message, the account and the reply |
| Arrows, Home, End | Move. Add Shift to select, or Ctrl to go by words or to the ends |
| Ctrl-A | Select everything in the box |
| Ctrl-N, Ctrl-P | Select the next or the previous finding |
| Ctrl-K | List the changes that would clean the selection. Space ticks one, and Enter makes them |
| Ctrl-E | Add the explanation to the reply, even just after cleaning |
| Ctrl-D | Add what the xn-- name at the caret stands for to the reply |
| Ctrl-R | Give a verdict on every name on the account. Space ticks one, and Enter answers them |
| Ctrl-Z, Ctrl-Y | Undo and redo in this box |
| Ctrl-C | Copy the selection or the whole box, if the terminal allows it (OSC 52) |
| Ctrl-S, Ctrl-Q | Save the reply, and quit |
| F1 | Show the keys, and what the colors mean |

Lines and columns are those of the customer's message, and cleaning never changes them, even if it
adds a line break. Ctrl-E quotes, numbers and compares each name as she sent it, with whatever
cleaning took out of it. If two names were the same as sent, it explains the name's odd characters
by themselves, and if there were none it adds nothing.
**Any other edit that changes the message makes it a new one, counted as it then stands,** so its
positions may no longer be the customer's. Undo and redo bring back the counting with the text.

The lookalikes are in src/lookalikes.txt. They're the common ones, and not all that Unicode knows.

## Saving the reply
Ctrl-S and ending both write the reply's file, even if it has gone missing. If it holds neither the
reply nor what was opened or last saved, it's left alone, and the save fails. Ctrl-S then says why,
and ending prints the reply and exits with 1, or by the signal that stopped it. Ending with an empty
reply that was never changed writes and prints nothing.

**The limit for two saves at the same instant.** Windows of this program on one machine take turns,
so one saves and the other fails. A save also fails if it has waited five seconds for its turn.
Another program doesn't take turns, and a window on another machine may not. What it writes in the
instant between the last look at the file and the replacing of it is lost. Nor is a change noticed
once the program has ended.

## Checking the names
Ctrl-R lists each name on the account, and under it each spelling of it in the message as the
customer sent it, before any cleaning. Enter adds a paragraph to the reply for each ticked row.

```
example.com
  [x] close, at 1:5, twice            Example.com
  [x] close, at 1:18, once            exmaple.com
pay.net
      not in the message
```

| Verdict | The spelling |
|-|-|
| same | is the name, whole and character for character |
| looks alike | differs only by invisible characters, lookalikes, or a space at an end on file |
| close | differs also by capitals, accents, a missing end sign or one slip |
| longer | joins more to the name or its lookalike, as `www.shop.com` does |

A spelling takes in the invisible characters at its ends. A dot, hyphen, underscore or @ joins it to
a further word. For a name with an @ after its first character, so does a plus or an apostrophe just
before it, so `ann+bob@shop.com` is longer than `bob@shop.com`.

**The limits of "close".** "Not in the message" means only that nothing fits one of those verdicts.
- A slip is one character added, dropped or changed, or two neighbors swapped. A spelling with two
  slips isn't listed, and a slip can't be a line feed.
- Only a name of six or more characters may have one. That count includes its signs and inner
  spaces, but not its accents, invisible characters or spaces at its ends.
- An accent is a mark that Unicode can take off a letter and that no one script owns. So ö is o with
  an accent, but ø for o is a slip, and so is a different Thai or Hindi vowel sign.
- Capitals are as Unicode has them, and combine with lookalikes. So 0 is close to o, i to l, and ß
  to ss, even in a short name.
- A slip is in the name's own letters. Changing or swapping half of an "rn" that stands for its m
  isn't one slip.
- A close spelling that's joined to more isn't listed, so `www.Shop.com` isn't for `shop.com`.
- A different word can be close by chance, as `better` is to `butter`. Read a row before sending it.

## Encoded names
Browsers show foreign and lookalike domains encoded, as in `xn--mnchen-3ya.de`. While the caret is
in such a name or just after it, in the message or on the account, the status line says what it
stands for, as far as there's room. Ctrl-D then adds a paragraph to the reply, as one undo step:

    "xn--mnchen-3ya.de" in your message (line 1, column 5) stands for "münchen.de":
    - Character 2 of that is U+00FC, Latin small letter ü.

There's such a line for each decoded character outside ASCII, in order. The name is decoded as it
stands. Where she didn't send just those characters, it's "in your message, as we cleaned it".
- An encoded name is a whole run of ASCII letters, digits, hyphens and dots, less any dots at its
  ends, in which some part between dots begins with `xn--`, in either case. So any other character
  ends it, even an invisible one.
- The rest of each such part is Punycode (RFC 3492), read as small letters. The other parts stay as
  they are.
- A name can't be decoded if an encoded part has over 63 characters with its `xn--`, isn't valid
  Punycode, or gives nothing outside ASCII. Then, and anywhere else, Ctrl-D adds nothing and says
  why.
- The findings, cleaning, Ctrl-E and Ctrl-R go by the name as it's written, and don't decode it.

## Limits that you could meet
- **"Same" doesn't rule out a longer name.** Ctrl-R says it of `paypal.com` in `secure--paypal.com`,
  `@ann` in `@ann_`, `田中一` in `田中一郎` and `shop.net` in `shop.net。evil。org`. It also overlooks
  a no-break space after the name.
- **Japanese text can make a name "longer".** An apostrophe joins it to an address, as in
  `メールは'bob@shop.com'です`, and so does the long vowel in `マネージャー田中`.
- **Cleaning the account doesn't change the real record,** yet she's then told that her name matches.
- **Pasting the cleaned text over the message doesn't make it a new one,** so it's still judged as
  she first sent it. A stray key does make it a new one, even if you then press Backspace.
- **A second cleaning drops the first one's explanation,** so press Ctrl-E in between.
- **Ctrl-E can leave out an odd letter that two names shared.** Once the first is cleaned, it gives
  only how the second differed from that one as she sent it.
- **Cleaning can guess wrong.** It takes the mixed `Cпacибo` for Latin and makes `Cпacи6o`, and it
  makes a mixed word of `5µm`. Of two lookalike names on file, it may go toward the less close one.
- **A paragraph of the check can end badly.** It may ask her to type a Persian name with `[U+200C]`
  in it, or say that `μTorrent` on file needs correcting.
- **Two kinds of lookalike get no finding.** One is a foreign letter among digits, as in `1О5`,
  unless `105` is there too. The other is the lookalike of a name that only a hidden line break, such
  as U+2028, parts from another name on the account. Ctrl-R does find that one.
- **Ctrl-D decodes just a piece of a name that an invisible character cuts,** so clean it first.
- **A paste through tmux can double the line numbers,** since each CR LF arrives as two line breaks.
- **A reply with no `--reply` file is lost if the terminal closes.**
- **A short window can hide a dialog's last rows,** and Enter still acts on those that are ticked.
- **Answering the check fails on one rare spelling.** It's a Korean syllable with an accent inside
  it, where the name on file has that accent after it. The program reports a bug, and adds nothing.

## What's proved
These limits apply to all the rules below:
- The proofs say what a key does if it finishes. They don't rule out a failure or a long wait.
- Only tested: where a word ends, which alphabet a character is in, and which characters are hidden
  or look alike. So are which key does what, how a code is written, and what the screen and its
  dialogs show.
- "One undo takes it back" is proved for an undo that comes straight after the change.

**Explanations**
- Comparing two spellings finds every place where they differ, and each stretch that it reports
  does differ.
- A finding's explanation compares the names as they were before any cleaning of the message. It
  gives each character of those stretches, in both spellings, with its number in the name and its
  code, and in the message with the line and column where she sent that code. With no other
  spelling, or one that was the same, it gives those for each character that was odd as sent.
- Adding an explanation puts in the one that's on offer, takes nothing out of the reply, and leaves
  the message and account alone.
- Only tested: just where a cleaned name began and ended as sent, that the stretches hold nothing
  that's the same in both, and that the rest of the wording is true and has no hidden character. So
  are the explanation of a cleaning, and that of a character that's flagged only since a cleaning.

**The check**
- It judges the account as it stands, and the message as it was before any cleaning, with that
  message's lines and columns.
- A spelling is called the same only if it's the name character for character, and that name has no
  space at an end. It may still be part of something longer, as `shop.com` is of `my--shop.com`.
- For any other verdict, the paragraph gives the number and code of each character in the stretches
  where the two differ, and in the message its line and column. All the rest is the same in both.
- Opening, ticking and closing the check change no text, selection or finding. Enter adds the
  paragraphs of just the ticked rows, in order, at the reply's caret. It takes nothing out, leaves
  the message and account alone, and one undo takes it back.
- Only tested, against a slow model: that no name or spelling is missed, even an exact one, and
  where a spelling begins and ends. So are the other verdicts, which of two overlapping spellings
  wins, the counts, and which rows start ticked.
- Also only tested: that the stretches hold nothing that's the same in both, and a paragraph's
  opening and ending.

**Encoded names**
- After any move or edit, an encoded name is found whenever the caret is in it or just after it, and
  at no other time.
- It's decoded exactly as the rules above and RFC 3492's procedure say, and refused only if they
  refuse it.
- For a name in the message or on the account that can be decoded, Ctrl-D adds its paragraph at the
  reply's caret, takes nothing out, and one undo takes it back. Otherwise it leaves the reply alone.
  It never changes the message or the account.
- That paragraph gives the number and code of each decoded character outside ASCII. It says "as we
  cleaned it" just if she didn't send the name's characters at the line and column that it gives.
- Only tested: that the procedure was copied rightly from the RFC, which is checked against an
  encoder and against Python. So is the rest of the paragraph: how the two names are spelled out,
  the characters' names and the order of its lines.

**Positions**
- After typing, pasting or deleting has changed a text, its lines and columns are what counting
  gives in it as it stands.
- A confirmed cleaning of the message leaves each character that it doesn't replace with the line
  and column that it had. Moving, explaining, editing another box and an edit that changes nothing
  leave them all alone.
- Undoing a cleaning, a paste or a deletion brings back the counting from before it.
- Only tested: the position of a character that cleaning puts in, and the counting after redo or
  after undoing what was typed.

**Findings**
- A character is flagged only if it's hidden, is in a word that mixes alphabets, is a styled letter
  such as ｐ in a word with ASCII letters or digits, is a space on the account, or imitates a sign
  such as a dot.
- Such a sign is flagged only between ASCII letters or digits, mixed words or those styled letters,
  leaving aside any hidden characters.
- Every finding has a flagged character, or looks like a spelling that differs from it. Spaces at
  the ends of the account's name don't spoil a likeness. So no word is listed merely for being
  foreign.
- Every word that mixes alphabets has a flagged character, and every flagged character of the
  message and the account is in a finding. All of this holds after every edit.
- After a move, if the character at the caret is in a finding, the current finding has it.
- Only tested: that no pair of lookalikes is missed, that a short word isn't listed for looking like
  a part of a name, which spelling a finding is compared with, just which signs and spaces are
  flagged, that every flagged character of an uncleaned message gets explained unless it's as the
  account has it, and which hidden characters count as ordinary writing.

**Cleaning**
- Moving, selecting, going to a finding, and opening, ticking or canceling a cleaning change no
  text.
- Typing or pasting puts just the characters that it's given in place of the selection, and no edit
  touches another box.
- Asking to clean always opens a dialog, even if there's nothing to offer.
- Any cleaning that's offered is for what's selected. Ticking flips the highlighted change and no
  other, and neither that nor ticking all or none alters what's offered.
- A confirmed cleaning makes exactly the ticked changes, all inside the selection that it was
  offered for, and changes nothing else in any box. No hidden character occurs more often after it.
- An edit withdraws the explanation of a cleaning just when it changes the message or the account.
- Only tested: which changes are offered, which of them start ticked, that a dialog keeps keys from
  the texts, and that a paste is passed on as it came, apart from its line ends.

**The screen**
- Left and Right move the caret by exactly one code point, so it stops on every invisible one.
- A hidden character is laid out as a badge that takes room, wherever it stands. Only a line feed,
  a mark or a skin tone takes none.
- Only tested: that the caret is drawn on its character's cell.
- Also only tested: what's drawn. Every code point is tried after "a". Every assigned one, except
  those for private use, is also tried at the start of a line, after a space, after a letter of its
  own script and after itself. A mark that shares its letter's cell is only as visible as the font
  makes it.

**Undo and the reply**
- One undo takes back a cleaning, a paste or a deletion, and undoing everything gives each text as
  it was opened.
- When the editing ends, by Ctrl-Q, a signal or a failure, the reply is found in its file, saved
  exactly or passed on to be printed, unless it's empty and counts as never changed. What's printed
  has no control character but tabs and line feeds.
- The rule for saving allows just a file that's missing, or holds the reply or what was opened or
  last saved.
- That doesn't rule out losing a reply, since it can't be printed to a terminal that has closed.
- Only tested, against a model of two windows and another program: that a save applies that rule to
  what the `--reply` file holds, that windows take turns, and when a reply counts as never changed.
- Also only tested: redo, that what's printed is the whole reply, that a signal leaves time to save,
  and that a customer's text can't control the terminal from the screen.

The built program is also tested doing the whole job on a message of a megabyte, and opening the
check within three seconds on such messages with twenty names. A paragraph has a line for each
character that differs, so answering a spelling with very many of them takes far longer. Ctrl-D
is tested on an encoded name of a megabyte.

A read past the end of a text or a list isn't always ruled out by proof, but it's caught as the
program runs. If one happened, that key would be undone.
