# Invisible Character Inspector

This is an editor for support replies that runs in the terminal. It's for when a customer insists
that the name she sent is right, yet it never matches her account. It shows the hidden characters
and lookalike letters in her message, cleans them if you choose, and adds a plain explanation to
your reply.

The screen has a box each for her message, the names on her account and your reply. Beside them are
the *findings*: names that look like another spelling, or that have an odd character.

```
╭ Message ─────────────────────────────────╮╭ Finding 1 of 1 ──────────────────╮
│My domain is pаypal‹ZWSP›.com             ││Looks like paypal.com (account)   │
│                                          ││> pаypal‹ZWSP›.com (1:14)         │
```

## Running it
From the project's folder, build the program and open a message that has two faults in one name:

    stet build
    printf 'My domain is p\320\260ypal\342\200\213.com\n' > tmp/message.txt
    tmp/main tmp/message.txt --account paypal.com --reply tmp/reply.txt

Press Ctrl-K and Enter to clean the name, Ctrl-E to explain it, and Ctrl-Q to quit. tmp/reply.txt
then has this:

    "pаypal[U+200B].com" in your message (line 1, column 14) looks like "paypal.com" on your account, but they differ:
    - In your message, character 2 (line 1, column 15) is U+0430, Cyrillic small letter a. On your account, character 2 is U+0061, Latin small letter a.
    - In your message, character 7 (line 1, column 20) is U+200B, zero width space, which is invisible. On your account, nothing is there.

Every argument is optional, since you can paste into the Message and Account boxes. The message's
file is never changed. The reply is saved when the program ends, or printed if it has no file.

| Key | What it does |
|-|-|
| Tab, Shift-Tab | Go between the message, the account and the reply |
| Arrows, Home, End | Move. Add Shift to select, or Ctrl to go by words or to the ends |
| Ctrl-A | Select everything in the box |
| Ctrl-N, Ctrl-P | Select the next or the previous finding |
| Ctrl-K | List the changes that would clean the selection. Space ticks one, and Enter makes them |
| Ctrl-E | Add the explanation to the reply, even just after cleaning |
| Ctrl-D | Add what the xn-- name at the caret stands for to the reply |
| Ctrl-R | Give a verdict on every name on the account. Space ticks one, and Enter answers them |
| Ctrl-Z, Ctrl-Y | Undo and redo in this box |
| Ctrl-C | Copy the selection or the whole box, if the terminal allows it (OSC 52) |
| Ctrl-S, Ctrl-Q | Save the reply, and quit |
| F1 | Show the keys, and what the colors mean |

Lines and columns are those of the customer's message, and cleaning never changes them, even if it
adds a line break. Ctrl-E quotes, numbers and compares each name as she sent it, with whatever
cleaning took out of it. If two names were the same as sent, it explains the name's odd characters
by themselves, and if there were none it adds nothing.
**Any other edit that changes the message makes it a new one, counted as it then stands,** so its
positions may no longer be the customer's. Undo and redo bring back a text's lines and columns
along with it.

The lookalikes are in src/lookalikes.txt. They're the common ones, and not all that Unicode knows.

## Saving the reply
Ctrl-S and ending both write the reply's file, even if it has gone missing. If it holds neither the
reply nor what was opened or last saved, it's left alone, and the save fails. Ctrl-S then says why,
and ending prints the reply and exits with 1, or by the signal that stopped it. Ending with an empty
reply that was never changed writes and prints nothing.

**The limit for two saves at the same instant.** Windows of this program on one machine take turns,
so one saves and the other fails. A save also fails if it has waited five seconds for its turn.
Another program doesn't take turns, and a window on another machine may not. What it writes in the
instant between the last look at the file and the replacing of it is lost. Nor is a change noticed
once the program has ended.

## Checking the names
Ctrl-R lists each name on the account, and under it each spelling of it in the message as the
customer sent it, before any cleaning. Enter adds a paragraph to the reply for each ticked row.

```
example.com
  [x] close, at 1:5, twice            Example.com
  [x] close, at 1:18, once            exmaple.com
pay.net
      not in the message
```

| Verdict | The spelling |
|-|-|
| same | is the name, whole and character for character |
| looks alike | differs only by invisible characters, lookalikes, or a space at an end on file |
| close | differs also by capitals, accents, a missing end sign or one slip |
| longer | joins more to the name or its lookalike, as `www.shop.com` does |

A spelling takes in the invisible characters at its ends. A dot, hyphen, underscore or @ joins it to
a further word. For a name with an @ after its first character, so does a plus or an apostrophe just
before it, so `ann+bob@shop.com` is longer than `bob@shop.com`.

**The limits of "close".** "Not in the message" means only that nothing fits one of those verdicts.
- A slip is one character added, dropped or changed, or two neighbors swapped. A spelling with two
  slips isn't listed, and a slip can't be a line feed.
- Only a name of six or more characters may have one. That count includes its signs and inner
  spaces, but not its accents, invisible characters or spaces at its ends.
- An accent is a mark that Unicode can take off a letter and that no one script owns. So ö is o with
  an accent, but ø for o is a slip, and so is a different Thai or Hindi vowel sign.
- Capitals are as Unicode has them, and combine with lookalikes. So 0 is close to o, i to l, and ß
  to ss, even in a short name.
- A slip is in the name's own letters. Changing or swapping half of an "rn" that stands for its m
  isn't one slip.
- A close spelling that's joined to more isn't listed, so `www.Shop.com` isn't for `shop.com`.
- A different word can be close by chance, as `better` is to `butter`. Read a row before sending it.

## Encoded names
Browsers show foreign and lookalike domains encoded, as in `xn--mnchen-3ya.de`. While the caret is
in such a name or just after it, in the message or on the account, the status line says what it
stands for, as far as there's room. Ctrl-D then adds a paragraph to the reply, as one undo step:

    "xn--mnchen-3ya.de" in your message (line 1, column 5) stands for "münchen.de":
    - Character 2 of that is U+00FC, Latin small letter ü.

There's such a line for each decoded character outside ASCII, in order. The name is decoded as it
stands. Where she didn't send just those characters, it's "in your message, as we cleaned it".
- An encoded name is a whole run of ASCII letters, digits, hyphens and dots, less any dots at its
  ends, in which some part between dots begins with `xn--`, in either case. So any other character
  ends it, even an invisible one.
- The rest of each such part is Punycode (RFC 3492), read as small letters. The other parts stay as
  they are.
- A name can't be decoded if an encoded part has over 63 characters with its `xn--`, isn't valid
  Punycode, or gives nothing outside ASCII. Then, and anywhere else, Ctrl-D adds nothing and says
  why.
- The findings, cleaning, Ctrl-E and Ctrl-R go by the name as it's written, and don't decode it.

## Limits that you could meet
- **"Same" doesn't rule out a longer name.** Ctrl-R says it of `paypal.com` in `secure--paypal.com`,
  `@ann` in `@ann_`, `田中一` in `田中一郎` and `shop.net` in `shop.net。evil。org`. It also overlooks
  a no-break space after the name.
- **Japanese text can make a name "longer".** An apostrophe joins it to an address, as in
  `メールは'bob@shop.com'です`, and so does the long vowel in `マネージャー田中`.
- **Cleaning the account doesn't change the real record,** yet she's then told that her name
  matches.
- **Pasting the cleaned text over the message doesn't make it a new one,** so it's still judged as
  she first sent it. A stray key does make it a new one, even if you then press Backspace.
- **A second cleaning drops the first one's explanation,** so press Ctrl-E in between.
- **Ctrl-E can leave out an odd letter that two names shared.** Once the first is cleaned, it gives
  only how the second differed from that one as she sent it.
- **Cleaning can guess wrong.** It takes the mixed `Cпacибo` for Latin and makes `Cпacи6o`, and it
  makes a mixed word of `5µm`. Of two lookalike names on file, it may go toward the less close one.
- **A paragraph of the check can end badly.** It may ask her to type a Persian name with `[U+200C]`
  in it, or say that `μTorrent` on file needs correcting.
- **Two kinds of lookalike get no finding.** One is a foreign letter among digits, as in `1О5`,
  unless `105` is there too. The other is the lookalike of a name that only a hidden line break,
  such as U+2028, parts from another name on the account. Ctrl-R does find that one.
- **Ctrl-D decodes just a piece of a name that an invisible character cuts,** so clean it first.
- **A paste through tmux can double the line numbers,** since each CR LF arrives as two line breaks.
- **A reply with no `--reply` file is lost if the terminal closes.**
- **A short window can hide a dialog's last rows,** and Enter still acts on those that are ticked.
- **Answering the check fails on one rare spelling.** It's a Korean syllable with an accent inside
  it, where the name on file has that accent after it. The program reports a bug, and adds nothing.

## What's proved, and what's only tested
What's proved holds for every input, and what's only tested has been tried on many. `stet prove`
checks the first, and `stet test --scripts` the second. Three cautions apply throughout:

- A proof says what a key does if it finishes. It doesn't rule out a long wait or a failure, such as
  a read past the end of a list. Such a read is caught as the program runs, and the key is undone.
- The proofs take some basics as the program has them, and those are only tested. They are where a
  word ends, which alphabet a character is in, which characters are hidden or look alike, and how a
  code is written. Which key does what, and what the screen shows, are only tested too.
- "One undo takes it back" means an undo that comes straight after the change.

Below, "as sent" means before any cleaning. A *difference* is one place where two spellings differ,
such as the "rn" of `rnail` against the m of `mail`. A *flagged* character is one that's found odd.

### Findings
Proved, after every edit:
- No word is listed merely for being foreign. Every finding has a flagged character, or looks like a
  different spelling, leaving aside any spaces at the ends of a name on the account.
- A character is flagged only if it's hidden, is in a word that mixes alphabets, is a space on the
  account, is a styled letter such as ｐ in a word with ASCII letters or digits, or imitates a sign.
- Such a sign is flagged only between ASCII letters or digits, mixed words or those styled letters,
  leaving aside any hidden characters.
- Every word that mixes alphabets has a flagged character, and every flagged character of the
  message and the account is in a finding.
- If you move the caret onto a finding's character, the current finding has that character.

Only tested:
- No pair of lookalikes is missed, and each finding is compared with the right spelling.
- A short word isn't listed for looking like a part of a name.
- Just the right signs and spaces are flagged, and hidden characters in ordinary writing aren't.

### Editing and cleaning
Proved:
- Moving, selecting and going to a finding change no text. Nor does opening, ticking or canceling a
  cleaning.
- Typing or pasting puts just those characters in place of the selection, and no edit touches
  another box.
- Asking to clean always opens a dialog, and any cleaning that it offers is for what's selected.
- Ticking flips just the highlighted change, and no way of ticking alters what's offered.
- A confirmed cleaning makes exactly the ticked changes, all inside that selection, and changes
  nothing else in any box. No hidden character occurs more often after it.
- One undo takes back a cleaning, a paste or a deletion. Undoing everything gives each text as it
  was opened.

Only tested:
- The right changes are offered, and the right ones start ticked.
- A dialog keeps keys from the texts.
- A paste is passed on as it came, apart from its line ends.
- Redo brings back what was undone.

### Lines and columns
Proved:
- Once typing, pasting or deleting has changed a text, its lines and columns are counted afresh.
- Cleaning the message leaves each character that it doesn't replace with the line and column that
  it had. Moving, explaining, editing another box and an edit that changes nothing leave them all.
- Undoing a cleaning, a paste or a deletion brings back the lines and columns from before it.

Only tested:
- A character that cleaning puts in gets the right line and column.
- They're also right after a redo, or after undoing what was typed.

### Explanations (Ctrl-E)
Proved:
- Comparing two spellings finds every difference, and the two sides of each do differ.
- A finding's explanation compares the names with the message as sent. For each character of each
  difference, it gives the number in the name and the code. For one in the message, it also gives
  the line and column where she sent that code.
- If there's no other spelling, or it was the same as sent, those are given for each character that
  was odd as sent.
- Ctrl-E adds the explanation that's on offer at the reply's caret, and one undo takes it back. It
  takes nothing out, and leaves the message and the account alone.
- An edit withdraws the explanation of a cleaning just when it changes the message or the account.

Only tested:
- A cleaned name is quoted from just where it began to just where it ended, as sent.
- A difference has no character that's the same in both spellings.
- The rest of the wording is true, and has no hidden character.
- The explanation of a cleaning is right, and so is that of a character flagged only since one.
- Every flagged character of an uncleaned message is explained, unless it's as the account has it.

### The check (Ctrl-R)
Proved:
- It judges the account as it stands, and the message as sent, with her lines and columns.
- A spelling is called the same only if it's the name character for character, and that name has no
  space at an end. It may still be a part of something longer.
- For any other verdict, the paragraph gives the number and code of each character of each
  difference, and in the message its line and column. All the rest is the same in both spellings.
- Opening, ticking and closing the check change no text, selection or finding.
- Enter adds the paragraphs of just the ticked rows, in order, at the reply's caret, and one undo
  takes them back. It takes nothing out, and leaves the message and the account alone.

Only tested, mostly against a slow and simple version of the same rules:
- No name or spelling is missed, even an exact one, and each begins and ends where it should.
- The other verdicts are right, and so is the winner of two spellings that overlap.
- The counts are right, and the right rows start ticked.
- A difference has no character that's the same in both, and a paragraph opens and ends rightly.

### Encoded names (Ctrl-D)
Proved:
- After any move or edit, an encoded name is found just when the caret is in it or just after it.
- It's decoded exactly as the rules above and RFC 3492 say, and refused only if they refuse it.
- For a name in the message or on the account that can be decoded, Ctrl-D adds its paragraph at the
  reply's caret, takes nothing out, and one undo takes it back. Otherwise it leaves the reply alone.
  It never changes the message or the account.
- The paragraph gives the number and code of each decoded character outside ASCII. It says "as we
  cleaned it" just if she didn't send the name's characters at the line and column that it gives.

Only tested:
- The RFC's procedure was copied rightly. That's checked against an encoder and against Python.
- The paragraph spells out both names and names the characters rightly, with its lines in order.

### The screen
Proved:
- Left and Right move the caret by exactly one code point, so it stops on every invisible one.
- A hidden character is laid out as a badge that takes room, wherever it stands. Only a line feed, a
  mark or a skin tone takes none.

Only tested:
- The caret is drawn on its character's cell.
- Every code point is drawn after "a". Every assigned one, except those for private use, is also
  drawn at the start of a line, after a space, after a letter of its own script and after itself. A
  mark that shares its letter's cell is only as visible as the font makes it.
- A customer's text can't control the terminal from the screen.

### Keeping the reply
Proved:
- When the editing ends, by Ctrl-Q, a signal or a failure, the reply is found in its file, saved
  exactly or passed on to be printed, unless it's empty and counts as never changed. It can still be
  lost, since it can't be printed to a terminal that has closed.
- What's printed has no control character but tabs and line feeds.
- The rule for saving allows just a file that's missing, or holds the reply or what was opened or
  last saved.

Only tested:
- A save applies that rule to what the `--reply` file holds, and windows take turns. That's tried
  against a model of two windows and another program, as is when a reply counts as never changed.
- What's printed is the whole reply, and a signal leaves time to save.

### Speed
Speed is only tested. The built program does the whole job on a message of a megabyte, and opens the
check on such a message with twenty names within three seconds. Ctrl-D is tried on an encoded name
of a megabyte. A paragraph has a line for each character that differs, so answering a spelling with
very many of them takes far longer.
