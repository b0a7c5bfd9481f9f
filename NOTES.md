# Notes

## Open questions about the spec
None.

## Rules that must always hold
README.md defines the terms. A rule that says "within the limits" has the exceptions that README.md lists under "Limits". The others have only the exceptions that they state.

1. Every field that I get is a piece of my text, or is marked as inherited from an earlier entry.
2. No piece of my text is in two fields, or in two entries.
3. None of my text is lost. Whatever isn't a field, a label, punctuation or white space comes back as leftover, and a page number comes back as the list's. Only the style's own marks and words count as punctuation, those that join names or repeat or omit authors, and those that only mark or close a field, such as "Translated by", an edition's "ed.", "doi:" and "https://doi.org/".
4. The style that's chosen explains at least as many entries as any other that I offered.
5. An entry that doesn't fit that style is flagged, a misfit has no fields, and a field that's missing stays missing.
6. A dash gets its authors from the entry just above, and from nowhere else. Beside other names, it gives me one author at most, from the same place there. Below a misfit, it's left unfilled and flagged.
7. Within the limits, the places where lines wrap change no entry, field or flag in a marked list. With no marks, a line that opens with a person's name, and breaks off later in the list of authors, belongs with the next whenever the two fit as one entry.
8. Within the limits, no entry vanishes into the one before it:
   - One that starts on its own line, and has a name or a year, never disappears into a complete entry. A year that's taken for a page number doesn't count.
   - A whole one never joins a complete entry unflagged, whatever label or mark it has, even on the same line.
   - Neither an entry nor a heading disappears into an unfinished link above it.
9. A syllabus's heading is a flagged entry of its own. It's never in a field, and never flags the entry above it.
10. A book that opens like "Achebe, Chinua.", with a family name of one word that isn't all capitals, never comes back with "Chinua" in its title. That holds whatever else is in its list, in any built-in style or one that puts initials first. Rule 7 comes first, so one that has lost its mark may be taken for a wrap in the entry above.
11. Within the limits, an MLA book's title and venue are the same with or without its details, as defined below. A subtitle that's lost to the venue without them may be read rightly with them, as in "Cats. Life in the U.S. 2nd ed. Verso, 2020.".
12. Editors, translators, the edition, the publisher, the DOI and the URL are fields, so the rules above cover them. They come only from text that would otherwise be leftover, and never from a partial entry's unexplained end. They change no entry, other field, flag or chosen style.
13. In an export, every entry but a syllabus's heading gives exactly one record, in order. It has all its entry's fields and leftover words, and nothing from another entry but inherited authors and its heading. No pasted text can add a line to a record or end it.
14. A wrap in an unfinished link changes no entry, field value, flag or chosen style. Its entry is exported as if the link were on one line, apart from the note that repeats a flagged entry's text. Rule 8 comes first, so a line that looks like the start of an entry isn't joined to the link. That's one that has the list's mark or a divider's form, or whose first word could open an entry, and starts a name or has another sentence or a year after it. Between blank lines, a capitalized word alone may pass for a heading too. Rule 16 says when a number alone is the link's.
15. A page number is never an entry or a record of its own, and never joins two entries. The list has the entries, fields, flags and chosen style that it has without that line. It's exported the same too, apart from the note that repeats a flagged entry's text.
16. Rules 7, 8 and 14 come before rule 15, so a number alone on its line is no page number in these places:
    - In a DOI that would have fewer than four digits before its first slash without it.
    - Below a link's hyphen or a DOI's first slash, the dash of a range, or a label such as "vol." or "p.", if a note, another link or a closing mark follows it.
    - At the end of an entry, below such a hyphen or slash. With no marks, a next line that could open a name is taken to show that end.
    - At the end of an entry in a marked list, or of a section above a heading or a divider, just below such a dash or label, or below "12(3),", "395:", "PMID:" or the like. So is a year there below a comma, a semicolon or a month. If a blank line or the number's own indent is the only mark, the next entry has to open with a name.
    - Below an opening bracket, above a line that starts with a closing bracket, a comma or a semicolon, or between a volume's comma and a date in brackets. That's outside a link, so not just below one that could go on, nor between a link and its bracket.
    - As the year that opens "2019 annual report", below the end of a sentence or a link, and above two lower-case words that don't start as "of the" does.

    Anywhere else the two can't be told apart, and it's skipped. At the end of an entry, it's still a page number if it has the indent that marks the entries. Of two numbers in a row, only the first may be kept, unless a DOI needs both.
17. A divider never changes whom a work with a named author is credited to. The exception is a misfit with no person's name, which can't be told from a title below a dash for repeated authors.
18. A date of access, as defined below, is never in a field. Rule 14 comes first, so an unfinished link may take in its first word.

## Other rules that a user would notice
All of these hold within the limits.

### Choosing a style
- A style explains an entry if it accounts for all of it, apart from a closing link or note. Links, and notes such as "Retrieved from …" or "(Reprint)", may end an entry without flagging it. A title or a venue never holds a link.
- A style scores higher if it fills more fields with fewer doubtful boundaries.
- Each style splits the list for itself, so two styles may find different numbers of entries.
- Where two readings can't be told apart, we take the likelier one and don't flag it.

### Where entries start
- An entry starts at the start of a line. Two entries on one line come back as one, which is flagged if the second is known for a work.
- Another work is known by a sentence that starts with authors and then a year or a title, or by a second title in quotes, with or without a label before it. It's also known by any label or mark between two texts that each fit the style. No title or venue runs on into it. The entry is read only up to there, and is flagged if it holds any more.
- Numbers, bullets, indents or blank lines decide where entries start, if most of the list agrees on them. Otherwise the style decides. A list with a blank line after every line may be double-spaced, so there the style can still join two lines. One that only wraps after periods may be taken for spaced.
- In a marked list, a whole entry on an unmarked line is taken to have lost its mark, and a first line without punctuation above one, between blank lines, is taken for a heading. What's taken for a wrap instead flags the entry above, unless the style reads it as more of that entry.
- Below an entry that stops before its venue or publisher, the style may read the next line as that, since that's the usual wrap. It doesn't if the line opens like "Doe, J., letter.".
- In README.md's rule for unexplained text, an entry is complete if the style reads it wholly or in part. If it has a venue, stretching its title or venue over the text only explains that text if it also finds a volume, an issue or pages.
- With no marks, an entry is tried across at most 16 line breaks that could each have started another, and 3 that were likely to, not counting those in a list of five or more authors or editors. What's beyond them comes back as a flagged entry.
- A publisher's place, such as "Cambridge, MA:", isn't a name, and never starts a work. "Jane Doe" is a name only if more text follows, and if it has no word such as "Press" or "Books".
- A line of authors may open with a dash too. It doesn't open with a person's name if it follows a comma, or if the name ends in a word such as "Books" and has no initial.

### Labels
- A number or a bullet that's out of step with the list's others, as in a wrap before "1 May", isn't a mark, and nor is a decimal such as "2.0". One that's in step is, such as a "4." that's wrapped to the start of a line in the last entry, number 3.
- Numbers may skip, fall or be in no order. Below a complete entry that ends in a period, a link or a note, a label in the list's form starts an entry if what follows fits, or holds a year outside a link or a note. Below anything else, it takes a whole entry that isn't what the text above lacks.
- A wrapped number is no such label if it follows a comma, a word such as "on", the dash of a range or a label such as "p.", or starts a date. One that could be a year, such as "1999.", takes a whole entry after it, unless the list's numbers run that high.
- Symbols, a lone "o" or one word in brackets at the start of a line are a label, if a whole entry follows. It may start on the next line, after one symbol or in a list with such keys. So they are before a person's entry that fits in part. They're then in the list's form, and the same symbols label any other line that goes on as an entry could. Below a misfit, they're a wrap if what follows could be the rest of it.
- A quote, "&", "…", a dash, "[Online]" and "[Internet]" are no such mark, and nor is anything below a comma or a word such as "on". Such marks only decide where all entries start if the list has no other layout, and its first entry and most others have one.
- A number alone on its line, with no period or bracket, is never a label.

### Headings, dividers and page numbers
- Only a well-known heading on the first line is set aside. Any other that isn't a syllabus's, such as "Books", is a flagged entry if a blank line or a mark sets it off, or if it's the first line and doesn't join the name below. Otherwise it's the end of the entry above, or the start of that name.
- A syllabus's heading may be in any case, and its number is in digits. It's a misfit in every layout and style, so a dash below it is left unfilled.
- The line below such a heading starts an entry if it has the list's mark. With no marks, it does if it fits, opens with a name or holds a year, unless it reads better as the rest of the entry above. If it lacks the list's mark, it has to fit, or open with a name such as "Doe, J.,". The layout is judged without such headings, and blank lines beside them only mark entries if the list has other blank lines too.
- A divider is only dashes or underscores, perhaps around a number or a Roman numeral, above an entry that fits, even in part, or that opens with a name. A dash just below it is left unfilled. Below just the names of an entry's authors, it makes that entry a misfit instead.
- Such a line is no divider if it's one "-" or "–", which is a bullet. Unless a person's entry follows, nor is one above a hanging line, or one in the middle of an entry that's whole with it.
- A page number has the digits 0 to 9, just one hyphen or dash on each side if any, and white space after "Page" and around "of", which may be in any case too.
- Blank lines beside a page number only mark entries if the list has other blank lines too. Those around the list or below its heading don't count, and those beside a syllabus's heading only count for another such heading.

### Names
- An organization, or a name of one word, is all `family`. A particle such as "van" is part of the family name, unless it's written after the given names.
- A person's name has at most four words in each of its family and given names, apart from initials and particles.
- A style puts initials first if its names are `:initials_family`. Where an entry in such a style opens with one word and a comma, that word may have apostrophes and hyphens, as "O'Brien" and "Lévi-Strauss" do. "W3C" is all capitals, and a word in a script that has none isn't.

### Titles, venues and numbers
- The style's period may be missing after an initial, a question mark or a quoted sentence, or before "(2020)". A last period that the pattern lacks is leftover only if the pattern has no period anywhere.
- A title or a venue keeps a closing period only after an abbreviation that we know, such as "U.S." or "Soc.".
- In a style with a pattern that quotes its title, a title that opens with a quotation ending in a period ends there, even a book's. The period may be just outside the quotes. It goes on if it's inside the style's own quotes, or if an abbreviation has the period and a lower-case word follows.
- In IEEE and Harvard, a lower-case "in" or "in:" just after a quoted title is the style's word. It's never part of the venue, even in "in silico Plants", and flags nothing. A capital "In" is the style's where the entry could be a chapter or a paper, even if it's really a journal's first word.
- A year is four digits from 1000 to 2999, perhaps with a letter, or a pair such as "1900/1953" or "(1990–1995)". "n.d." and "in press" fit in its place, but are leftover, and the entry has no year.
- A closing year with no label or other number beside it, as in "Penguin, 1999.", is never a volume or a page.
- An article's number, as in "Article 5", is its pages if it has no others. A count such as "50 pages" and a newspaper's closing date are leftover.
- A volume, an issue or pages that are recognized in a form that the style lacks flag the entry, and aren't left in its title or venue. A number with only a space before it, as in "Nature 12", may be taken for part of the venue's name, and so may a volume that a publisher follows.
- That holds for pages before a place or a publisher too, and the entry is read only up to them. They're known by "p.", "pp.", "page" or "pages", or as a range that punctuation sets off. A range beside a month is taken for days. One that starts from 1000 to 2099 is taken for years, except after a word such as "Proceedings" or "Conference".
- Unwrapping keeps a hyphen at the end of a line, since it may be part of the word. It puts no space after it, except before "and", "or" or "und", as in "pre- and post-war". It drops soft hyphens.

### Editors, translators, editions and publishers
- A chapter's or a paper's venue is its book or proceedings, without the publisher and the editors that the style has a place for, however many editors there are.
- A chapter's or a paper's publisher, with its place, is the last sentence after its book, unless an earlier one opens with a known place and a colon. A series or a meeting before it is leftover, and so is a volume, a date, a note in brackets or a place alone.
- In IEEE, a chapter's editors, its volume and an edition that a comma sets off may follow its book in any order, and a comma may follow "Ed." or "Eds.". Any other text between the edition or the editors and the pages or the date is the publisher or leftover. Without either, a publisher is known by its place and colon.
- In Chicago, and in any style with "Translated by <other>." or "Edited by <other>." in a pattern, such a sentence is never a venue or part of a title, unless it's in brackets or the style's quotes. In Chicago, one or two may follow the title of any work, with an edition before or after a book's. One after the publisher flags the entry.
- In MLA, any number of details may stand between a book's title and its publisher, in any order. None is in the title or the venue, and none flags the entry. They're these sentences:
  - One that starts "Translated by", "Edited by", "Edited and translated by", "Trans." or "Ed.". If a comma joins it to the publisher, it isn't a detail.
  - An edition.
  - A year alone, which is the first edition's, and is leftover. The entry's year is the closing one.
  - "Vol." and a number, which is the entry's volume. A second one flags the entry.
- The first sentence after an MLA book's authors is always part of its title, and the last of several initials never is. A year or a volume stays in a title that goes on after it, as in "Berlin. 1945. The Downfall". Any other sentence after a credit or an edition makes the entry a misfit.
- An edition in an MLA book, or in an IEEE book or chapter, is a few words and then "ed.", "edn." or "edition", perhaps followed by ", rev." or the like. That word may only have a capital after an ordinal or a word such as "Revised". A span can't skip the "ed." in "3rd ed., rev.", so the edition is all of that.
- An edition in brackets after the title, as in APA and ACM, is part of the title, and one that a venue takes in stays there. A second edition or publisher in an entry is leftover.
- "Edited and translated by", "Ed. and trans." and "(Ed. & Trans.)" give editors, and no translators. Text that isn't names, such as "the author" or the editors' "et al.", stays leftover, and so does a credit in a closing note.
- Where a comma joins editors to a publisher, as in an MLA chapter, their names end with the one after "and", or with "et al.". With neither, there's one editor.

### Notes and dates of access
- The known notes start with a word such as "Accessed", "Retrieved" or "Available", or stand alone in brackets.
- A date of access is "Accessed", "Retrieved" or "Viewed" and a date, outside quotes. "Last" or "Date" may come before that word, and "on", "online", "the", a weekday, a comma or a colon after it. It follows a period, a comma, a semicolon, "?", "!" or a bracket. The date may be in words or digits, or be a year alone.
- In every style, the entry reads as it does without its date of access, so it may be a misfit. The date may stand between two fields, but a field can't go on after it. What follows "from" is more of the note.

### Links
- A DOI starts at "10.", and is written bare, or after "doi:", "DOI" or a doi.org address. Any other address is a URL, even if it has a DOI in it. Both stop before closing punctuation and at an unmatched bracket. A second DOI stays leftover, even one written as "https://doi.org/…".
- Where the text at the end of a line could be prose, as "HTTP:", "WWW." and a bare "10." could, it's only an unfinished link if the next word shows that.
- A link is unfinished inside a DOI or an address that it only holds too, so "https://dl.acm.org/doi/10.1145/" and "https://web.archive.org/web/2020/http:" go on in the next line.
- Below an unfinished link, a word such as "//a.org", "cats/dogs" or "CVPR.2016.90" can't open an entry, unless it has the list's label or indent. A "1." alone on its line is only a label if the list has others. In a marked list, a year only shows an entry that has lost its mark if a capitalized word is there too.
- Below a finished link, a word such as "ISO/IEC." or "Amazon.com." is no more of it if a year in brackets or other text follows. It may then start an entry, as rule 8 says.
- A link that stays unfinished is kept as far as it goes, and doesn't flag its entry. One with no value, such as "https:", is leftover.
- For a wrapped link, a note starts with a known word, a label such as "arXiv:", a quote or a bracket, though not as in "(20)30183-5". A phrase is a plain word or number with another after it.

### The export
- In an export, a control character in a value becomes a space, since some programs end a line or a file at one.
