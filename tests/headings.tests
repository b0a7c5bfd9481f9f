// A syllabus's headings, such as "Week 3: Networks", are flagged entries of their own.

import ./readings { read, style_of }

test "a syllabus's headings aren't publishers" {
  (bullet, gap) = each(("", ""), ("• ", ""), ("", "\n"))
  text = """
    {bullet}Bandura, A. (1977). Social learning theory. Prentice Hall.
    {gap}Week 2
    {bullet}Smith, J. (2020). A report.
    {gap}Week 3: Networks
    {bullet}Cohen, J. (1988). Statistical power analysis. Erlbaum
    {gap}Unit 4 – Power
    {bullet}Cohen, J. (1992). Outcomes at
    Week 12: A primer. Psychological Bulletin, 112(1), 155–159.
    """

  expect style_of(text) == "APA"
  expect read(text) == [
    "whole: Bandura; year=1977; title=Social learning theory; venue=Prentice Hall",
    "misfit: leftover=Week 2",
    "whole: Smith; year=2020; title=A report",
    "misfit: leftover=Week 3: Networks",
    "whole: Cohen; year=1988; title=Statistical power analysis; venue=Erlbaum",
    "misfit: leftover=Unit 4 – Power",
    "whole: Cohen; year=1992; title=Outcomes at Week 12: A primer; venue=Psychological Bulletin; volume=112; issue=1; pages=155–159",
  ]
}
