// Lists in which numbers, bullets, indents or blank lines show where entries start.

import ./readings { read, split, style_of }

type Marks = numbered | bracketed | bulleted | hanging | indented | spaced

// Each line break in an entry is a wrap.
fn set_out(entries: [Text], marks: Marks) -> Text {
  var marked = List<Text>()
  for index, entry in entries {
    marked.push(match marks {
      :numbered => "{index + 1}. {entry}"
      :bracketed => "[{index + 1}] {entry}"
      :bulleted => "• {entry}"
      :hanging => entry.replace("\n", "\n    ")
      :indented => "    {entry}"
      :spaced => entry
    })
  }

  marked.join(if marks is :spaced { "\n\n" } else { "\n" })
}

const bland = "Bland JM, Altman DG. Measuring agreement. Lancet. 1986;1:307-10."
const higgins = "Higgins JPT. Measuring inconsistency. BMJ. 2003;327(7414):557-60."

test "a report that's wrapped in its date of access is one misfit" {
  report = """
    World Health Organization. Global tuberculosis report [Internet]. Geneva: WHO; 2020 [cited 2021
    Mar 3]. Available from: https://www.who.int/tb
    """

  text = set_out([bland, report, higgins], each(Marks.all))
  expect style_of(text) == "Vancouver"
  expect read(text) == [
    "whole: Bland; Altman; title=Measuring agreement; venue=Lancet; year=1986; volume=1; pages=307-10",
    "misfit: leftover={report.replace("\n", " ")}",
    "whole: Higgins; title=Measuring inconsistency; venue=BMJ; year=2003; volume=327; issue=7414; pages=557-60",
  ]
}

test "an entry that has only lost its mark is still found" {
  above = each(
    bland,
    bland + " https://doi.org/10.1000/x",
    bland.trim_suffix("."),
    "Roe, A. B., personal letter to the author",
    "Annual report, 2019.",
  )

  lost = each(higgins, "World Bank. Poverty. Washington: World Bank; 2020.")
  if lost != higgins and not above.ends_with(".") and above.starts_with("Roe") { return }
  text = each(
    "1. {above}\n{lost}\n3. {bland}\n4. {bland}",
    "• {above}\n{lost}\n• {bland}\n• {bland}",
    "{above}\n{lost}\n\n{bland.replace(" agr", "\nagr")}\n\n{bland}",
  )

  expect split(text) == [above, lost, bland, bland]
}

test "a section's heading is still found" {
  heading = each("Week 2", "Further reading on cats")
  wrapped = bland.replace(" agr", "\nagr")
  text = each(
    "1. {bland}\n2. {bland}\n\n{heading}\n1. {higgins}",
    "• {bland}\n• {bland}\n\n{heading}\n• {higgins}",
    "{wrapped}\n\n{bland}\n\n{heading}\n{higgins}",
    "{bland}\n\n{bland}\n\n{heading}\n\n{higgins}",
  )

  expect split(text) == [bland, bland, heading, higgins]
}
