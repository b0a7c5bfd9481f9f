// In MLA, the sentences between a book's title and its publisher are in neither.

import ./readings { read, style_of }

test "a Chicago bibliography's credits and editions are leftover" {
  text = """
    Bourdieu, Pierre. Outline of a Theory of Practice. Translated by Richard Nice. Cambridge: Cambridge University Press, 1977.
    Kuhn, Thomas S. The Structure of Scientific Revolutions. 2nd ed. Chicago: University of Chicago Press, 1970.
    Smith, Adam. The Wealth of Nations. Edited by Edwin Cannan. 5th ed. Chicago: University of Chicago Press, 1976.
    Weber, Max. Essays in Sociology. Edited and translated by Hans Gerth. New York: Oxford University Press, 1946.
    """

  expect style_of(text) == "MLA"
  expect read(text) == [
    "whole: Bourdieu; title=Outline of a Theory of Practice; leftover=Translated by Richard Nice; venue=Cambridge: Cambridge University Press; year=1977",
    "whole: Kuhn; title=The Structure of Scientific Revolutions; leftover=2nd ed.; venue=Chicago: University of Chicago Press; year=1970",
    "whole: Smith; title=The Wealth of Nations; leftover=Edited by Edwin Cannan. 5th ed.; venue=Chicago: University of Chicago Press; year=1976",
    "whole: Weber; title=Essays in Sociology; leftover=Edited and translated by Hans Gerth; venue=New York: Oxford University Press; year=1946",
  ]
}

test "so are older MLA's, and a volume is found among them" {
  text = """
    Anderson, Benedict. Imagined Communities. Rev. ed. London: Verso, 2006.
    Dostoevsky, Fyodor. Crime and Punishment. Trans. Richard Pevear and Larissa Volokhonsky. New York: Vintage, 1993.
    Marx, Karl. Capital. Translated by Ben Fowkes. Vol. 1. London: Penguin, 1976.
    Shakespeare, William. Hamlet. Ed. Harold Jenkins. London: Methuen, 1982.
    """

  expect style_of(text) == "MLA"
  expect read(text) == [
    "whole: Anderson; title=Imagined Communities; leftover=Rev. ed.; venue=London: Verso; year=2006",
    "whole: Dostoevsky; title=Crime and Punishment; leftover=Trans. Richard Pevear and Larissa Volokhonsky; venue=New York: Vintage; year=1993",
    "whole: Marx; title=Capital; leftover=Translated by Ben Fowkes; volume=1; venue=London: Penguin; year=1976",
    "whole: Shakespeare; title=Hamlet; leftover=Ed. Harold Jenkins; venue=London: Methuen; year=1982",
  ]
}

test "so is a first edition's year, unless it's the title" {
  text = """
    Du Bois, W. E. B. The Souls of Black Folk. 1903. Oxford UP, 2007.
    Eliot, T. S. The Waste Land. 1922. Edited by Michael North, W. W. Norton, 2001.
    Orwell, George. 1984. Signet, 1950.
    """

  expect style_of(text) == "MLA"
  expect read(text) == [
    "whole: Du Bois; title=The Souls of Black Folk; leftover=1903; venue=Oxford UP; year=2007",
    "whole: Eliot; title=The Waste Land; leftover=1922; leftover=Michael North; venue=W. W. Norton; year=2001",
    "whole: Orwell; title=1984; venue=Signet; year=1950",
  ]
}
