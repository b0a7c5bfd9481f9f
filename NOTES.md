# Notes

## Open questions about the spec
- **What does it take to "explain" an entry?** We count an entry when the style accounts for all of it, apart from a closing link or note. One whose start alone fits is flagged, and only breaks a tie between styles.
- **Should an entry that doesn't fit get some fields anyway?** We give it none, since they'd be guesses. Its text comes back as leftover.
- **What does a dash mean below an entry that couldn't be read?** We leave it unfilled and flag it. Reaching further up would credit the wrong people.

## Rules that must always hold
1. Every field that I get is a piece of my text, or is marked as inherited from an earlier entry.
2. No piece of my text is in two fields, or in two entries.
3. None of my text is lost. Whatever isn't a field, a label, punctuation or white space comes back as leftover.
4. The style that's chosen explains at least as many entries as any other that I offered.
5. An entry that doesn't fit that style is flagged, and a field that's missing stays missing.
6. A dash gets its authors from the entry just above, and from nowhere else.
7. Where the lines happen to wrap doesn't change what's read.
