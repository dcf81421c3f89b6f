# Invisible Character Inspector

A support reply editor for the terminal. It exposes hidden marks and lookalike letters in pasted
text, and explains why two names that look the same don't match.

```
╭ Message ─────────────────────────────────╮╭ Finding 1 of 1 ──────────────────╮
│My domain is pаypal‹ZWSP›.com             ││Looks like paypal.com (account)   │
│                                          ││> pаypal‹ZWSP›.com (1:14)         │
```

## Running it

    stet build
    printf 'My domain is p\320\260ypal\342\200\213.com\n' > tmp/message.txt
    tmp/main tmp/message.txt --account paypal.com --reply tmp/reply.txt

Press Ctrl-K and Enter to clean the name, Ctrl-E to explain it, and Ctrl-Q to quit. tmp/reply.txt
then has this:

    "pаypal[U+200B].com" in your message (line 1, column 14) looks like "paypal.com" on your account, but they differ:
    - In your message, character 2 (line 1, column 15) is U+0430, Cyrillic small letter a. On your account, character 2 is U+0061, Latin small letter a.
    - In your message, character 7 (line 1, column 20) is U+200B, zero width space, which is invisible. On your account, nothing is there.

Every argument is optional, since you can paste into the Message and Account boxes. The message's
file is never changed. The reply is saved when the program ends, or printed if it has no file.

| Key | What it does |
|-|-|
| Tab, Shift-Tab | Go between the message, the account and the reply |
| Arrows, Home, End | Move. Add Shift to select, or Ctrl to go by words or to the ends |
| Ctrl-A | Select everything in the box |
| Ctrl-N, Ctrl-P | Select the next or the previous finding |
| Ctrl-K | List the changes that would clean the selection. Space ticks one, and Enter makes them |
| Ctrl-E | Add the explanation to the reply, even just after cleaning |
| Ctrl-Z, Ctrl-Y | Undo and redo in this box |
| Ctrl-C | Copy the selection or the whole box, if the terminal allows it (OSC 52) |
| Ctrl-S, Ctrl-Q | Save the reply, and quit |
| F1 | Show the keys, and what the colors mean |

The lookalikes are in src/lookalikes.txt. They're the common ones, and not all that Unicode knows.

## What's proved
- Moving, selecting, going to a finding, and opening, ticking or canceling a cleaning change no text.
- A confirmed cleaning makes exactly the ticked changes, all inside the selection that it was
  offered for, and changes nothing else in any box. Which changes are offered is only tested.
- Adding an explanation takes nothing out of the reply, and leaves the message and account alone.
- Left and Right move the caret by exactly one code point, so it stops on every invisible one.
- A word has a character flagged as from another alphabet if, and only if, it mixes alphabets.
  Where words end, which alphabet a character is in, and showing the flag are only tested.
- Comparing two spellings finds every place where they differ, and each stretch that it reports
  does differ. Putting that into words, with its positions and codes, is only tested.

## What's only tested
- Every code point is visible on the screen after a letter, and is safe to print.
- Lookalike words are grouped, and no odd character is left out of the findings.
- Each position in an explanation holds the code that's given for it, and an explanation has no
  hidden character in it.
- Each key does its job, any edit can be undone, and the reply survives a signal or a full disk.
- The built program does the whole job on a message of a megabyte.

Indexes that aren't proved are checked as the program runs. If one failed, that key would be undone.
