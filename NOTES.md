# Notes

## Rules that must always hold
README.md lists the known cases that fall short of these, under "Limits that you could meet".

1. Nothing is cleaned or replaced unless I choose it. Cleaning touches only what I selected, and
   Ctrl-K and then Enter never changes anything but the ticked characters.
2. Every invisible character is shown, and the caret stops on it.
3. A word that's wholly in one alphabet isn't flagged merely for being foreign, and a word that
   mixes alphabets always is.
4. Words that look alike but differ underneath are shown together, unless one is a short word and
   the other is a mere part of a name.
5. An explanation, or a paragraph of the check, gives the exact position and code of each character
   that differs.
6. However much I've cleaned, and in whatever order, what I tell the customer is true of her message
   as she sent it. That goes for each line and column, and for what she sent or didn't.
7. A name is called the same just when one of its spellings, in her message as she sent it, is
   character for character what the Account box has. That spelling may still be a part of something
   longer, since only some signs join it to more.
8. I'm told the name that an xn-- name's Punycode really stands for, or else that it can't be
   decoded.
9. The check and Ctrl-D change nothing but the reply, and only add to that. The check adds just the
   ticked rows.
10. I can undo any change.
11. When the program ends, my reply is in its file or printed, and it hasn't overwritten text that
    it never read.
12. A customer's text can't control my terminal, or slip a hidden character into an explanation.

## Other rules

### Texts and positions
- A paste's lone carriage returns become line feeds, since that's how terminals send them, and its
  bytes that aren't UTF-8 become U+FFFD. Nothing else in a paste or a file is altered, and a file or
  an --account name that isn't UTF-8 is refused.
- Positions count code points from 1, hidden ones included. Only a line feed starts a new line.
- A character that cleaning puts in has the position of the one it replaced, or else of the next. So
  both letters of a cleaned ﬁ have its position, and an m has that of the r in "rn".
- The account and the reply are always counted as they stand, even after a cleaning.

### Words and names
- A word ends at a space or a sign, so "пример.com" isn't mixed. It also ends where Chinese,
  Japanese, Korean, Thai, Lao, Khmer, Myanmar or Tibetan meets another alphabet, as in "iPhoneを",
  but not at a letter of theirs that's only standing in for a Latin one, as in "gဝဝgle".
- The scripts of Chinese, Japanese and Korean count as one alphabet.
- A mixed word that could be read as Latin is taken as Latin. Any other is taken to be in its
  commonest alphabet.
- Each line of the account on which something can be seen is a name, and a hidden line break such as
  CR ends a name too.
- A name is looked for both with the signs at its ends, as in "@ann", and without them. It may begin
  or end inside a word only where the alphabet has no spaces, as in Japanese.
- In the findings, the check and Ctrl-E, a name takes in the invisible characters at its ends, even
  those that were cleaned off. It leaves one before it that's the ordinary tail of an emoji or a
  letter, as a heart's U+FE0F is.
- A word is a mere part of a name if a dot or the like joins it to another word, or if it's one of
  several on a line of the account, or in what looks like such a line in the message. A sign at an
  end doesn't make a name longer, so "co" is the whole of "@co".
- A plain word is in one alphabet and has no odd character. A short word is a plain one of one or
  two letters, where a digit counts as a letter and an accent doesn't.

### Odd characters
- A hidden character that's ordinary writing is shown dimly, and isn't flagged by itself. Examples
  are a joiner in Persian or in an emoji, the CR of CR LF, and an indenting tab, unless it
  indents a name on the account.
- A styled letter, such as ｐ or ﬁ, is flagged in a word that has ordinary letters or digits, and a
  lookalike dash, dot or slash is flagged between two of them, or if it would be once the odd
  characters beside it were cleaned. A curly apostrophe isn't flagged.
- A styled letter whose word gets its only ordinary letters from cleaning, as in "ｓｈоｐ" with a
  Cyrillic о, is flagged only after that cleaning, and so is a fake dot beside it.
- A tab or any kind of space at either end of a name on the account is odd, and part of that name,
  even with an invisible character beyond it.
- The reply's odd characters stand out and can be cleaned, but they aren't findings.

### The screen
- An accent that's a character of its own is drawn on a dotted circle. An ordinary space at the end
  of a line, or at either end of a name on the account, is drawn as a dot.
- A skin tone shares its emoji's cell. A mark of its letter's own script shares that letter's cell,
  unless it's a repeat, comes after four others or has no shape.
- A shared cell is colored or selected if any of it is. The caret on such a mark or tone is drawn on
  that cell, and the status line says which character it's at.
- Escape, F1, Ctrl-C and Ctrl-Z close any dialog. While one is open, Ctrl-Q and Ctrl-S do nothing.
- The check's Enter and Ctrl-D go to the reply if they added anything. Enter also closes the check.

### Findings
- Capital and small letters don't look alike. But 1, I and l do, as do 0 and O, rn and m, vv and w.
- A wholly foreign word is listed if it looks like a whole other word, since the reason is the
  likeness and not the alphabet. Cyrillic "сор" is listed only if Latin "cop" is there too.
- A group is compared with its spelling on the account, or else with the one that has the fewest
  odd characters. Single letters are grouped only with one on the account.
- A word isn't listed by itself if a longer finding already shows it to differ from that one's twin.
- A name with a space at an end has a finding of its own, against its lookalike in the message if
  there is one. A lookalike that differs in other ways too is listed as well.
- A short word isn't listed or cleaned for looking like a mere part of a name. It still is for
  looking like a whole one, so "pay.со or co" has a finding, and "pay.co or со" has none.
- An odd part of a name is never set against a short word, even one that's Latin or on the account.
  It's set against the best lookalike that isn't short, or else it's just odd. So with "мой.ру" on
  file, the mixed "рy" of "твой.рy" is only odd, and cleaning makes it Latin. That's only about a
  word, so a name with its signs, or one in a sentence that has no spaces, is still compared with
  the account's.

### Cleaning
- With nothing selected, Ctrl-K selects the current finding.
- If Ctrl-K has nothing to offer, or the check is open, a dialog says so. Enter closes only that
  dialog, which keeps rule 1.
- Cleaning offers to spell a word as its lookalike is spelled, unless that one has an odd character.
  Such a change starts unticked, unless it replaces an odd character. One that's made to match the
  account also starts ticked if it replaces a character outside ASCII, or puts one in an odd name,
  but not if it only matches a plain word to a part of a name.
- Cleaning leaves a stray letter that looks like no other.
- Cleaning leaves a character in which a name already agrees with its lookalike, unless that one has
  an odd character. If the lookalike is on the account, such a character isn't colored or explained
  as odd either.
- Cleaning leaves a name that's on the account, or is just as the account has it, unless it has an
  odd character. It's still listed if it looks like another name there. The account is never changed
  to match the message.
- Cleaning the account offers to remove the spaces at a name's ends, ticked, and only that if
  nothing else in the name is odd. They make no difference to what's offered for the message.

### Explanations
- Ctrl-E quotes an odd space or sign between names by itself.
- A finding with no twin is explained with each character that was odd as she sent it, and each that
  she sent and that's flagged now, unless only cleaning made it a stray. With none, Ctrl-E adds
  nothing.
- The explanation of a cleaning stays on offer until I go to a finding, edit the message or the
  account, or clean again.

### The check
- A name that's repeated on the account is listed once.
- A spelling is on one line, and begins and ends where a name can. It never takes in a space at an
  end, and a sign only if the name has it there.
- A lookalike of a sign that joins a spelling to more joins it too. For a name with an @ after its
  first character that can be seen, a plus or an apostrophe does all that a dot does at the
  spelling's start, and nothing at its end.
- A sign that's the name's own joins it too, so "bob@ann" is longer than "@ann", unless that word's
  alphabet has no spaces, as with "サーバー" in "サーバーです".
- Where two spellings of a name overlap, the earlier verdict wins, then the longer, then the first.
  If the winner is the same as another name, neither is listed.
- A row is about the first place where its spelling occurs, and so is its paragraph.
- Any paragraph but that for "same" opens with each kind of difference that's there, and no codes.
  Only one for "looks alike" says that the two look alike. It ends by asking her to type the name by
  hand, or by saying that ours needs correcting if it has an odd character.
- A close spelling is explained without a slip if it can be, and then by the fewest characters.
- The opening calls a missing end sign, as in "ann" for "@ann", a slip. It speaks of capitals only
  if a capital stands for a small letter or the reverse, so 0 for o is just a lookalike. So is a
  special space for an ordinary one.

### Encoded names
- Punycode that gives a surrogate or a code above U+10FFFF isn't valid, and nor is one whose only
  hyphen comes first, as in "xn---ls8h". Nothing else that a browser would refuse is refused, and
  what's decoded is neither normalized nor put in small letters.
- What an encoded name stands for comes last on the status line, drawn as it would be in a box. In
  the paragraph, its hidden characters are spelled out as codes, and each still counts as one.
- An invisible character that was cleaned off beside an encoded name was never part of it, so Ctrl-D
  calls that name hers.

### The reply's file
- An existing reply file is opened as a draft. It can't be the message's file, a pipe or a device.
- Once the reply has been saved, the draft that was opened counts as other text if it comes back.
- A reply counts as empty and never changed if it's empty now, and so was all that was opened or
  saved. Ctrl-S writes an empty file for it, if there's none.
- A reply that's printed has its control characters spelled out as codes. One that's saved or copied
  is exact.
