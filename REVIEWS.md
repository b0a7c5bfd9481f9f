# Reviews

## 2027-01-09, at 09de270
I ran the demo, with all the built-in styles, and a small caller with styles of its own:
- About 400 realistic entries and short lists in the seven styles, with odd names, quotes, links, headings and dividers. All the bugs below came from these.
- 3,000 lists built from known entries, in ten layouts, wrapped at random and then given page numbers. No page number changed an export. One wrap did, in a double-spaced list, as NOTES.md allows.
- 250,000 jumbles of entries, links, labels and page numbers. None panicked.
- Up to 4,000 entries, authors or links, all on one line, and one word to a line. The slowest took 8 seconds.

### Bugs, worst first
No entry here is flagged, so nothing warns the user. SPEC.md says that an entry that doesn't fit is flagged, and none of these is among the limits in README.md.

**1. In MLA, a dividing line gives the books below it to the wrong author.**
```text
Achebe, Chinua. Things Fall Apart. Anchor Books, 1994.
________________
Morrison, Toni. Beloved. Knopf, 1987.
---. Jazz. Knopf, 1992.
```
- Right: "Beloved" and "Jazz" are Morrison's, since her entry is whole and starts on its own line. The divider is flagged or leftover, as it is in APA and Chicago. Rule 10 also says that such a book never has "Toni" in its title.
- Got: a book by Achebe with the title "Morrison, Toni" and the venue "Beloved. Knopf". "Jazz" is Achebe's too.
- The same happens with "---" or "-----", even between blank lines. It also happens with "- vii -" and "-- 7 --", where README.md only warns that the line isn't skipped, or may end up in a field.

**2. In IEEE, a paper with one unusual author gets names for its title, and loses authors.**
```text
[1] A. Roe, “Cats,” Nature, vol. 5, pp. 1–9, 2015.
[2] A. Q. Jiang, A. Mensch, D. d. l. Casas, and G. Lample, “Mistral 7B,” arXiv preprint arXiv:2310.06825, 2023.
[3] A. Fader, Mausam, and O. Etzioni, “Open information extraction,” in Proc. IJCAI, 2011, pp. 3–10.
```
- Right: all the authors, and the titles that are in quotes, or else a flag. An article with such an author and a "vol." is flagged.
- Got: [2] is a BOOK by Jiang and Mensch, with the title "D. d. l" and the publisher "Casas, and G. Lample, “Mistral 7B,” arXiv preprint arXiv:2310.06825". [3] is by Fader alone, with the title "Mausam, and O".
- The same happens with "A. v. d. Oord", "OpenAI", "Kim Doe" or "and the ATLAS team" after the first author.

**3. In IEEE, a comma outside the title's quotes cuts the venue in two.**
```text
[1] A. Roe, “Cats,” Nature, vol. 5, pp. 1–9, 2015.
[2] K. He and J. Sun, “Deep residual learning”, in Proc. CVPR, 2016, pp. 770–778.
```
- Right: the title "Deep residual learning" and the venue "Proc. CVPR", or else a flag. An article that's punctuated so is flagged.
- Got: the title "“Deep residual learning”, in Proc" and the venue "CVPR".

**4. A quoted title is cut at a quote or an apostrophe that's beside a comma.**
```text
Bell, J. (2014) ‘Parents’, teachers’ and pupils’ views of homework’, Educational Review, 66(2), pp. 1–9.
```
- Right: the title runs to "homework", and the venue is "Educational Review". The entry is correct Harvard.
- Got: the title "Parents", and the venue "teachers’ and pupils’ views of homework’, Educational Review".
- Likewise, "‘Beyond ‘race’, class and gender’, Sociology" gives the title "Beyond ‘race", and IEEE's "“On “trust,” risk and safety,” IEEE Access" gives "On “trust".

**5. In MLA, a middle name after an initial is taken for the title, if the real title is one word.**
```text
Miller, J. Hillis. Topographies. Stanford UP, 1995.
Morrison, Toni. Beloved. Knopf, 1987.
```
- Right: "Topographies" by "Miller, J. Hillis", from "Stanford UP". His "Fiction and Repetition" is read rightly. README.md only admits this slip where the title could be a year, as in "Fitzgerald, F. Scott. 1984.".
- Got: the author "Miller, J.", the title "Hillis" and the venue "Topographies. Stanford UP". "Hubbard, L. Ron. Dianetics. Hermitage, 1950." goes the same way.

**6. In Vancouver, an article that isn't out yet loses its journal to its title.**
```text
Roe A. Cats. Lancet. 2020;395(1):497-506.
Li K. Asthma in children. N Engl J Med. Forthcoming 2020.
```
- Right: the title "Asthma in children" and the venue "N Engl J Med", or else a flag.
- Got: a BOOK with the title "Asthma in children. N Engl J Med" and the publisher "Forthcoming". "In press 2020." does the same, and "Epub 2020 Mar 3." gives the publisher "N Engl J Med. Epub".

**7. In Vancouver, a chapter's editors go into its venue if they're marked "eds.".**
```text
Roe A. Cats. Lancet. 2020;395(1):497-506.
Li K. Asthma. In: Roe A, Poe B, eds. Textbook of Medicine. Philadelphia: Elsevier; 2020. p. 1-9.
```
- Right: the venue "Textbook of Medicine", or else a flag. NOTES.md says that a chapter's venue is its book, without its editors.
- Got: the venue "Roe A, Poe B, eds. Textbook of Medicine", and no editors. With the book "Pets", and no place or pages, the venue is just "Roe A, Poe B, eds.".

### Gaps for the owner to decide
README.md or NOTES.md names each of these. I tried them, and each gives a wrong record with no flag.
- **An entry's own number is skipped as a page number.** "Reading Orwell's" above "1984" above "and other books" gives the title "Reading Orwell's and other books". "191" below "…/0033-295X.84.2." is lost from the DOI, and "2041" below "https://a.org/news/" from the URL. The export has no trace of the number. Should an entry be flagged when a bare number is skipped inside it, or just below its link?
- **A page number is kept as an entry's own.** With page 214 between the two lines:
  - "497-" above "506" gives the pages "497-214", and "…-020-2649-" above "2" gives a DOI that ends in "-214".
  - "https://a.org/vaccines-now-" above "available-here" gives "https://a.org/vaccines-now-214", even in a numbered list.
  - With no marks, "…/wiki/Cross-" above "Validation" gives "…/Cross-214", and the next entry's author becomes "Validation Zou".
- **A page number from 1000 to 2999 cuts a list of authors,** if a blank line follows it. The top half is flagged, but the work is credited to just the authors below the number.
- **A syllabus's heading in another form joins the book above.** Below "Nets. Verso.", the line "Week 2 (Sept 11)" gives the publisher "Verso. Week 2 (Sept 11)". "Week 2: Cats vs. dogs" does the like, and that week's works are exported under "Week 1".
- **A running header or a Roman page number goes into a field,** as in the title "Cats and their 214 THE LANCET habits" and the URL "https://a.org/cats/xiv".
- **A work with no author vanishes** below one that stops at its title. "Roe, Ann. Personal interview." above "Beowulf. Norton, 2000." is one book.
- **Authors are lost or made up.** "———, & Li, K." below Roe and Poe leaves out Poe. "Halpern" above "SD, Ubel PA." gives a work by "SD". In ACM, the heading "Social Networks and Power" above "Ann Roe" gives the authors "Networks, Social" and "Roe, Power Ann".
- **Editors are lost.** MLA's "Edited by Al Roe, Jo Doe, and Bo Poe, Verso" gives one editor, and the publisher "Jo Doe, and Bo Poe, Verso".
