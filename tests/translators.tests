// In Chicago, a sentence after the title that credits a translator or an editor is leftover.

import ./readings { read, style_of }

test "a book's translator is neither in its title nor its publisher" {
  text = """
    Foucault, Michel. 1995. Discipline and Punish. Translated by Alan Sheridan. 2nd ed. New York: Vintage.
    Lahiri, Jhumpa. 2016. In Other Words. Translated by Ann Goldstein. New York: Knopf.
    Smith, Adam. 1976. The Wealth of Nations. 5th ed. Edited by Edwin Cannan. Chicago: University of Chicago Press.
    Weber, Max. 1930. The Protestant Ethic. Translated by Talcott Parsons.
    """

  expect style_of(text) == "Chicago"
  expect read(text) == [
    "whole: Foucault; year=1995; title=Discipline and Punish; leftover=Alan Sheridan; leftover=2nd; venue=New York: Vintage",
    "whole: Lahiri; year=2016; title=In Other Words; leftover=Ann Goldstein; venue=New York: Knopf",
    "whole: Smith; year=1976; title=The Wealth of Nations; leftover=5th; leftover=Edwin Cannan; venue=Chicago: University of Chicago Press",
    "whole: Weber; year=1930; title=The Protestant Ethic; leftover=Talcott Parsons",
  ]
}
