// With no marks, a line that breaks off among the authors belongs with the next.

import ./readings { read, style_of }

test "a wrap among the authors doesn't make up a work" {
  authors = each("Halpern SD, Ubel\nPA, Caplan AL", "Halpern SD, Ubel PA, Caplan\nAL")
  text = "Bland JM, Altman DG. Measuring agreement. Lancet. 1986;1:307-10.\n"
    + "{authors}. Solid-organ transplantation. N Engl J Med. 2002;347(4):284-7.\n"
    + "Higgins JPT. Measuring inconsistency. BMJ. 2003;327(7414):557-60."

  expect style_of(text) == "Vancouver"
  expect read(text) == [
    "whole: Bland; Altman; title=Measuring agreement; venue=Lancet; year=1986; volume=1; pages=307-10",
    "whole: Halpern; Ubel; Caplan; title=Solid-organ transplantation; venue=N Engl J Med; year=2002; volume=347; issue=4; pages=284-7",
    "whole: Higgins; title=Measuring inconsistency; venue=BMJ; year=2003; volume=327; issue=7414; pages=557-60",
  ]
}
