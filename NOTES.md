# Notes

## Open questions about the spec
- Where does the name on the account come from? The spec names no customer database, so the agent
  types or pastes it into an Account field.
- Is a wholly foreign word that looks like another word flagged? Here it is, since the reason is the
  likeness and not the alphabet. Cyrillic "сор" is listed only if Latin "cop" is there too.
- How does the reply leave the program? Here it's saved to a file, copied, or printed at the end.

## Rules that must always hold
1. Nothing is cleaned or replaced unless I choose it, and cleaning touches only what I selected.
2. Every invisible character is shown, and the caret stops on it.
3. A word that's wholly in one alphabet isn't flagged merely for being foreign, and a word that
   mixes alphabets always is.
4. Words that look alike but differ underneath are shown together.
5. An explanation gives the exact position and code of each character that differs.
6. I can undo any change, and quitting doesn't lose my reply.
7. A customer's text can't control my terminal, or slip a hidden character into an explanation.
