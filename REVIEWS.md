# Reviews

## 2027-01-09, at 09de270
I ran the demo, with all the built-in styles, and a small caller with styles of its own:
- About 400 realistic entries and short lists in the seven styles, with odd names, quotes, links, headings and dividers. All the bugs below came from these.
- 3,000 lists built from known entries, in ten layouts, wrapped at random and then given page numbers. No page number changed an export. One wrap did, in a double-spaced list, as NOTES.md allows.
- 250,000 jumbles of entries, links, labels and page numbers. None panicked.
- Up to 4,000 entries, authors or links, all on one line, and one word to a line. The slowest took 8 seconds.

### Bugs, worst first
No entry here is flagged, so nothing warns the user. SPEC.md says that an entry that doesn't fit is flagged, and none of these is among the limits in README.md.

**1. In MLA, a dividing line gives the books below it to the wrong author.**
```text
Achebe, Chinua. Things Fall Apart. Anchor Books, 1994.
________________
Morrison, Toni. Beloved. Knopf, 1987.
---. Jazz. Knopf, 1992.
```
- Right: "Beloved" and "Jazz" are Morrison's, since her entry is whole and starts on its own line. The divider is flagged or leftover, as it is in APA and Chicago. Rule 10 also says that such a book never has "Toni" in its title.
- Got: a book by Achebe with the title "Morrison, Toni" and the venue "Beloved. Knopf". "Jazz" is Achebe's too.
- The same happens with "---" or "-----", even between blank lines. It also happens with "- vii -" and "-- 7 --", where README.md only warns that the line isn't skipped, or may end up in a field.

**2. In IEEE, a paper with one unusual author gets names for its title, and loses authors.**
```text
[1] A. Roe, “Cats,” Nature, vol. 5, pp. 1–9, 2015.
[2] A. Q. Jiang, A. Mensch, D. d. l. Casas, and G. Lample, “Mistral 7B,” arXiv preprint arXiv:2310.06825, 2023.
[3] A. Fader, Mausam, and O. Etzioni, “Open information extraction,” in Proc. IJCAI, 2011, pp. 3–10.
```
- Right: all the authors, and the titles that are in quotes, or else a flag. An article with such an author and a "vol." is flagged.
- Got: [2] is a BOOK by Jiang and Mensch, with the title "D. d. l" and the publisher "Casas, and G. Lample, “Mistral 7B,” arXiv preprint arXiv:2310.06825". [3] is by Fader alone, with the title "Mausam, and O".
- The same happens with "A. v. d. Oord", "OpenAI", "Kim Doe" or "and the ATLAS team" after the first author.

**3. In IEEE, a comma outside the title's quotes cuts the venue in two.**
```text
[1] A. Roe, “Cats,” Nature, vol. 5, pp. 1–9, 2015.
[2] K. He and J. Sun, “Deep residual learning”, in Proc. CVPR, 2016, pp. 770–778.
```
- Right: the title "Deep residual learning" and the venue "Proc. CVPR", or else a flag. An article that's punctuated so is flagged.
- Got: the title "“Deep residual learning”, in Proc" and the venue "CVPR".

**4. A quoted title is cut at a quote or an apostrophe that's beside a comma.**
```text
Bell, J. (2014) ‘Parents’, teachers’ and pupils’ views of homework’, Educational Review, 66(2), pp. 1–9.
```
- Right: the title runs to "homework", and the venue is "Educational Review". The entry is correct Harvard.
- Got: the title "Parents", and the venue "teachers’ and pupils’ views of homework’, Educational Review".
- Likewise, "‘Beyond ‘race’, class and gender’, Sociology" gives the title "Beyond ‘race", and IEEE's "“On “trust,” risk and safety,” IEEE Access" gives "On “trust".

**5. In MLA, a middle name after an initial is taken for the title, if the real title is one word.**
```text
Miller, J. Hillis. Topographies. Stanford UP, 1995.
Morrison, Toni. Beloved. Knopf, 1987.
```
- Right: "Topographies" by "Miller, J. Hillis", from "Stanford UP". His "Fiction and Repetition" is read rightly. README.md only admits this slip where the title could be a year, as in "Fitzgerald, F. Scott. 1984.".
- Got: the author "Miller, J.", the title "Hillis" and the venue "Topographies. Stanford UP". "Hubbard, L. Ron. Dianetics. Hermitage, 1950." goes the same way.

**6. In Vancouver, an article that isn't out yet loses its journal to its title.**
```text
Roe A. Cats. Lancet. 2020;395(1):497-506.
Li K. Asthma in children. N Engl J Med. Forthcoming 2020.
```
- Right: the title "Asthma in children" and the venue "N Engl J Med", or else a flag.
- Got: a BOOK with the title "Asthma in children. N Engl J Med" and the publisher "Forthcoming". "In press 2020." does the same, and "Epub 2020 Mar 3." gives the publisher "N Engl J Med. Epub".

**7. In Vancouver, a chapter's editors go into its venue if they're marked "eds.".**
```text
Roe A. Cats. Lancet. 2020;395(1):497-506.
Li K. Asthma. In: Roe A, Poe B, eds. Textbook of Medicine. Philadelphia: Elsevier; 2020. p. 1-9.
```
- Right: the venue "Textbook of Medicine", or else a flag. NOTES.md says that a chapter's venue is its book, without its editors.
- Got: the venue "Roe A, Poe B, eds. Textbook of Medicine", and no editors. With the book "Pets", and no place or pages, the venue is just "Roe A, Poe B, eds.".

### Gaps for the owner to decide
README.md or NOTES.md names each of these. I tried them, and each gives a wrong record with no flag.
- **An entry's own number is skipped as a page number.** "Reading Orwell's" above "1984" above "and other books" gives the title "Reading Orwell's and other books". "191" below "…/0033-295X.84.2." is lost from the DOI, and "2041" below "https://a.org/news/" from the URL. The export has no trace of the number. Should an entry be flagged when a bare number is skipped inside it, or just below its link?
- **A page number is kept as an entry's own.** With page 214 between the two lines:
  - "497-" above "506" gives the pages "497-214", and "…-020-2649-" above "2" gives a DOI that ends in "-214".
  - "https://a.org/vaccines-now-" above "available-here" gives "https://a.org/vaccines-now-214", even in a numbered list.
  - With no marks, "…/wiki/Cross-" above "Validation" gives "…/Cross-214", and the next entry's author becomes "Validation Zou".
- **A page number from 1000 to 2999 cuts a list of authors,** if a blank line follows it. The top half is flagged, but the work is credited to just the authors below the number.
- **A syllabus's heading in another form joins the book above.** Below "Nets. Verso.", the line "Week 2 (Sept 11)" gives the publisher "Verso. Week 2 (Sept 11)". "Week 2: Cats vs. dogs" does the like, and that week's works are exported under "Week 1".
- **A running header or a Roman page number goes into a field,** as in the title "Cats and their 214 THE LANCET habits" and the URL "https://a.org/cats/xiv".
- **A work with no author vanishes** below one that stops at its title. "Roe, Ann. Personal interview." above "Beowulf. Norton, 2000." is one book.
- **Authors are lost or made up.** "———, & Li, K." below Roe and Poe leaves out Poe. "Halpern" above "SD, Ubel PA." gives a work by "SD". In ACM, the heading "Social Networks and Power" above "Ann Roe" gives the authors "Networks, Social" and "Roe, Power Ann".
- **Editors are lost.** MLA's "Edited by Al Roe, Jo Doe, and Bo Poe, Verso" gives one editor, and the publisher "Jo Doe, and Bo Poe, Verso".

## 2027-01-09, second review, at e3c3f53
The code hasn't changed, so the bugs above still stand. I looked where that review didn't:
- About 400 more entries: web pages, dates of access, translated works, and other ways to mark editors.
- About 90 short lists with gaps in their numbers, a falling count, keys, mixed bullets, subheadings, or several entries on a line.
- Eight styles of my own, such as Nature's, ACS's and a German one, on 30 entries. I found no bug there.
- 4,700 variants of seven lists. CRLF, no-break spaces, tabs, a byte order mark and decomposed accents changed no export. In numbered and bulleted lists, nor did a wrap or a page number at any space.
- Long texts that aren't tidy lists, such as prose, BibTeX, RIS, an index, and 4,000 entries with unknown bullets. None panicked, and the slowest took 5 seconds.

### Bugs, worst first
Nothing here is flagged. In 1 to 3, a whole work is missing from the export.

**1. After a gap in the numbers, an entry with no person for an author vanishes into the one above.**
```text
[1] A. Roe, “Cats,” Nature, vol. 5, pp. 1–9, 2015.
[2] B. Poe, “Dogs,” Science, vol. 6, pp. 2–8, 2016.
[4] OpenAI, “GPT-4 technical report,” arXiv, 2023.
[5] ——, “GPT-4o system card,” arXiv, 2024.
```
- Right: four records, the last two by OpenAI, as there are with the labels [1] to [4]. NOTES.md says that a count may skip a number, and rule 8 that such an entry never disappears.
- Got: three records. All of [4] is a note on "Dogs", and [5] is credited to Poe.
- The same happens with "World Health Organization" or no author, and in a list that counts down, as a CV does.
- In Vancouver, "2. Roe A. Cats. London: Verso; 2020." above "4. World Health Organization. Owls. Lancet. 2019;399(3):10-19." is one article by Roe, from 2019.

**2. Entries that share a line are one record, if each has its number or bullet.** That's what a list becomes when a paste loses its line breaks.
```text
[1] A. Roe, “Cats,” Nature, vol. 5, pp. 1–9, 2015. [2] B. Poe, “Dogs,” Science, vol. 6, pp. 2–8, 2016.
```
- Right: a flag. NOTES.md says that two entries on one line are flagged if the second is known for a work, and they are without the labels.
- Got: just "Cats", with [2] as a note. A third entry goes into that note too.
- If [1] is "A. Roe, “Cats,” in Proc. CHI, 2015.", it gets Poe's year, volume and pages. In APA, the book gets the article's volume and pages in "• Roe, A. (2020). Cats. Verso. • Poe, B. (2021). Dogs. Nature, 12(3), 1–9.".

**3. An entry on its own line vanishes into the one above, if it starts with an unknown mark.**
```text
*Zou, H. (2005). Nets. Verso.
**Poe, B. (2021). Dogs. Nature, 12(3), 1–9.
```
- Right: two entries, or at least a flag. Poe's starts on its own line, and has a name and a year (rule 8). Even a misfit that has lost its mark mustn't give the book above its numbers, since a venue never runs on into another work.
- Got: one article, "Nets" by Zou, in "Verso. **Poe, B. (2021). Dogs. Nature", with the volume 12 and the pages 1–9.
- The same happens with "†" in a list with no marks, and with "o" or "➢" among "•" bullets.
- In IEEE, "[TLS] E. Rescorla, “The TLS protocol,” RFC 8446, Aug. 2018." becomes a note on the entry above, between entries with the keys "[RFC791]" and "[RFC793]".

**4. A date of access is taken for the work's year.**
```text
[1] A. Roe, “Cats,” Nature, vol. 5, pp. 1–9, 2015.
[2] B. Poe, “Dogs,” Pet Site. Accessed: May 3, 2020. [Online]. Available: https://a.org/x
[3] B. Poe, “Dogs,” Nature, 2015, Accessed: May 3, 2020. [Online]. Available: https://a.org/x
```
- Right: [2] has no year, or is flagged, and [3] is from 2015. SPEC.md says that no missing field is invented, and README.md that a date of access is leftover.
- Got: both are from 2020, with the venues "Pet Site. Accessed: May 3" and "Nature, 2015, Accessed: May 3".
- MLA's "Roe, Ann. “Cats.” Pet Site. Accessed May 3, 2020." and Vancouver's "Poe B. Dogs. Pet Site. Accessed 3 May 2020." go the same way.
- APA's "Roe, A. (2018). Cats. Pet Site. Last accessed May 3, 2020. https://a.org/x" gets the venue "Last accessed May 3" and the volume 2020.

**5. With no marks, a heading of two words becomes part of the next author's family name.**
```text
Primary Sources
Morrison, Toni. Beloved. Knopf, 1987.
---. Jazz. Knopf, 1992.
```
- Right: a flagged heading, and two books by Morrison. NOTES.md says that an unknown heading on the first line is a flagged entry. It only excepts one that looks like a line of authors, and this style's authors have a comma.
- Got: both books are by "Primary Sources Morrison, Toni".
- APA gives "Annotated Bibliography Li, K.", "Required Reading Zou, H." and "Further Reading Roe, A.". The line "Google Scholar", which a journal's page puts below each entry, joins the next name too.

**6. In APA, a chapter's editor is taken for its book.**
```text
Freud, S. (1961). The ego and the id. In J. Strachey (Ed. & Trans.), The standard edition (Vol. 19, pp. 3–66). Hogarth Press.
```
- Right: the venue "The standard edition", or else a flag. The entry is correct APA, and NOTES.md says that a chapter's venue is its book, without its editors.
- Got: the venue "J. Strachey", no editor, and the note "Ed. & Trans.), The standard edition (Vol. 19".
- A plain "(Ed.)" fails too, if the book starts with a number or a bracket. "In B. Poe (Ed.), 50 years of pets (pp. 1–9). Verso." has the venue "B. Poe (Ed.), 50 years of pets", and no editor.
- So do APA's "(Eds.). Pets" and Harvard's "(ed.), Pets", much as in the first review's bug 7.

**7. In MLA, a book with no author gets its translator's name for a title.**
```text
Beowulf. Translated by J. R. R. Tolkien, HarperCollins, 2014.
Morrison, Toni. Beloved. Knopf, 1987.
```
- Right: the title "Beowulf", or else a flag, as it gets with "Seamus Heaney". The entry is correct MLA.
- Got: the author "Beowulf", the title "Translated by J" and the publisher "R. R. Tolkien, HarperCollins".
- "The Bhagavad Gita. Translated by Laurie L. Patton, Penguin, 2008." and "Edited by R. D. Fulk" go the same way.

**8. A paper at the WWW conference loses its venue and pages.**
```text
Xiangnan He and Lizi Liao. 2017. Neural collaborative filtering. In WWW. 173–182.
```
- Right: the venue "WWW" and the pages "173–182", as with "In KDD.". NOTES.md says that "WWW." is only a link if the next word shows it.
- Got: a BOOK from the publisher "In", with the note "WWW. 173–182.".

**9. A zero-width space cuts a DOI or a URL short.** Some publishers put them in links so that they wrap, and the user can't see them. Here `<ZWSP>` is U+200B.
```text
Roe, A. (2020). Cats. Verso. https://doi.org/10.1038/s41586-<ZWSP>020-<ZWSP>2649-2
```
- Right: the DOI "10.1038/s41586-020-2649-2", as with a line break in those places.
- Got: the DOI "10.1038/s41586-", and the rest as a note. With one after each slash and period, there's no DOI at all.

**10. Smaller slips.** Each should be read rightly or flagged.
- Harvard's "‘Cats’, Nature, 12, e1234." has the venue "Nature, 12, e1234". NOTES.md says that numbers in a form that the style lacks flag the entry.
- APA's "The New York Times, A1, A4." has the volume "A1" and the pages "A4". Both are pages.
- ACM's "In Proceedings of ICLR, San Diego, Yoshua Bengio and Yann LeCun (Eds.)." has the editor "Diego, San".
- IEEE's "M. Sipser, Theory of Computation, W. H. Freeman, 2006." has the title "Theory of Computation, W" and the publisher "H. Freeman".
- Vancouver's "Roe A. Cats. Lancet. 2020 Mar 3. Erratum in: Lancet. 2021;395(2):600." gets the erratum's year, volume and pages.

### Gaps for the owner to decide
README.md or NOTES.md allows each of these, and each gives a wrong record with no flag.
- **A DOI with a space after a hyphen is exported cut short.** "https://doi.org/10.1037/0033- 295X.84.2.191" gives "10.1037/0033-". That's what a wrapped DOI becomes when a paste joins its lines. Should a link that stays unfinished flag its entry?
- **An ID on the next line joins a DOI,** even after its period. "doi:10.1000/z." above "PMC1234567" gives "10.1000/z.PMC1234567".
- **A link that's a reading of its own goes to the work above.** Between blank lines, "https://b.org/y" below "Zou, H. (2005). Nets. Verso." becomes that book's URL, and makes it ELEC.
- **A form feed at the start of a line counts as a blank line,** so it can cut a numbered entry. "2. Ünal É, de la Cruz" above a form feed and "JA, Li K. Cats. …" gives a flagged scrap, and a work by "JA" and Li. A page number between the two lines prevents it.
- **A translator goes into the venue,** as in Chicago's "In Pets, translated by Bo Poe, 1–9." and MLA's "“Cats.” Translated by Jo Doe. Nature, vol. 3, …". Both are the manuals' own forms.
