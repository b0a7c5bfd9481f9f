# Notes

## Open questions about the spec
- **What does it take to "explain" an entry?** We count an entry when the style accounts for all of it, apart from a closing link or note. One whose start alone fits is flagged, and only breaks a tie between styles.
- **Should an entry that doesn't fit get some fields anyway?** We give it none, since they'd be guesses. Its text comes back as leftover.
- **What does a dash mean below an entry that couldn't be read?** We leave it unfilled and flag it. Reaching further up would credit the wrong people.

## Rules that must always hold
1. Every field that I get is a piece of my text, or is marked as inherited from an earlier entry.
2. No piece of my text is in two fields, or in two entries.
3. None of my text is lost. Whatever isn't a field, a label, punctuation or white space comes back as leftover.
4. The style that's chosen explains at least as many entries as any other that I offered.
5. An entry that doesn't fit that style is flagged, and a field that's missing stays missing.
6. A dash gets its authors from the entry just above, and from nowhere else.
7. Where the lines happen to wrap doesn't change what's read.

## Other rules that a user would notice
- A tie between styles goes to the one that explains more entries in part, then to the one that fills more fields with fewer doubtful boundaries, and then to the earlier one.
- Each style splits the list for itself, so two styles may find different numbers of entries.
- An entry starts at the start of a line. Two entries on one line come back as one.
- Numbers, bullets, indents or blank lines decide where entries start, if most of the list agrees on them. Otherwise the style decides.
- An entry is tried across at most 16 line breaks that could each have started another, and 3 that were likely to, not counting those in a list of five or more authors. What's beyond them comes back as a flagged entry.
- Only a well-known heading on the first line is set aside. Any other, such as "Week 2", is a flagged entry or leftover. A running header in the middle of an entry isn't recognized.
- Links, and notes such as "Retrieved from …" or "(Reprint)", may end an entry without flagging it. A title or a venue never holds a link.
- An entry's last period may be missing, and so may the style's period after an initial, a question mark or a quoted sentence, or before "(2020)".
- A year is four digits from 1000 to 2999, perhaps with a letter, or a pair such as "1900/1953" or "(1990–1995)". "n.d." and "in press" fit in its place, but are leftover, and the entry has no year.
- An organization, or a name of one word, is all `family`. A particle such as "van" is part of the family name, unless it's written after the given names.
- A person's name has at most four words in each of its family and given names, apart from initials and particles.
- A single dash at the start stands for all the authors above. Any other dash stands for the author at the same place in the list above. Nothing is inherited from an entry whose own dash is unfilled.
- A title or a venue keeps a closing period only after an abbreviation that we know, such as "U.S." or "Soc.".
- Unwrapping keeps a hyphen at the end of a line, since it may be part of the word. It drops soft hyphens.
