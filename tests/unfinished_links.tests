// A link that can't have ended goes on in the next line, unless an entry or a heading starts there.

import references
import references/ris
import references/styles
import ./readings { read, style_of }

fn export_of(text: Str) -> Text { ris.write(text, references.parse(text, styles.all())) }

test "a DOI goes on after its first slash" {
  text = """
    [1] K. He, “Deep residual learning,” in Proc. CVPR, 2016, pp. 770–778, doi: 10.1109/
    CVPR.2016.90.
    [2] A. Adadi, “Peeking inside,” IEEE Access, vol. 6, pp. 52138–52160, 2018, doi: 10.1109/
    ACCESS.2018.2870052.
    """

  expect style_of(text) == "IEEE"
  expect read(text) == [
    "whole: He; title=Deep residual learning; venue=Proc. CVPR; year=2016; pages=770–778; doi=10.1109/CVPR.2016.90",
    "whole: Adadi; title=Peeking inside; venue=IEEE Access; volume=6; pages=52138–52160; year=2018; doi=10.1109/ACCESS.2018.2870052",
  ]
}

test "and before it, with no marks" {
  text = """
    Y. LeCun, “Deep learning,” Nature, vol. 521, no. 7553, pp. 436–444, 2015, doi: 10.
    1038/nature14539.
    A. Adadi, “Peeking inside,” IEEE Access, vol. 6, pp. 52138–52160, 2018, doi: 10.1109/
    ACCESS.2018.2870052.
    """

  expect style_of(text) == "IEEE"
  expect read(text) == [
    "whole: LeCun; title=Deep learning; venue=Nature; volume=521; issue=7553; pages=436–444; year=2015; doi=10.1038/nature14539",
    "whole: Adadi; title=Peeking inside; venue=IEEE Access; volume=6; pages=52138–52160; year=2018; doi=10.1109/ACCESS.2018.2870052",
  ]
}

test "a DOI's address goes on after its scheme" {
  text = """
    [1] Leslie Lamport. 1978. Time, clocks, and the ordering of events. Commun. ACM 21, 7 (July 1978), 558–565. https:
    //doi.org/10.1145/359545.359563
    [2] Sten Andler. 1979. Predicate path expressions. In Proceedings of POPL. ACM Press, New York, NY, 226–236. https:/
    /doi.org/10.1145/567752.567774
    """

  expect style_of(text) == "ACM"
  expect read(text) == [
    "whole: Lamport; year=1978; title=Time, clocks, and the ordering of events; venue=Commun. ACM; volume=21; issue=7; leftover=July 1978; pages=558–565; doi=10.1145/359545.359563",
    "whole: Andler; year=1979; title=Predicate path expressions; venue=Proceedings of POPL; publisher=ACM Press, New York, NY; pages=226–236; doi=10.1145/567752.567774",
  ]
}

test "the start of a URL isn't a venue" {
  text = """
    Carey, B. (2019). Can we get better at forgetting? The New York Times. https:
        //www.nytimes.com/2019/03/22/health/memory.html
    R Core Team. (2021). R: A language and environment. R Foundation. https://www.
        R-project.org/
    World Health Organization. (2018). The top 10 causes of death. https:
        //www.who.int/news-room/fact-sheets
    """

  // Editors strip the space that ends an ER line.
  expect style_of(text) == "APA"
  expect export_of(text).replace("ER  - \n", "ER\n") == """
    TY  - ELEC
    AU  - Carey, B.
    PY  - 2019
    TI  - Can we get better at forgetting?
    T2  - The New York Times
    UR  - https://www.nytimes.com/2019/03/22/health/memory.html
    ER
    TY  - ELEC
    AU  - R Core Team
    PY  - 2021
    TI  - R: A language and environment
    T2  - R Foundation
    UR  - https://www.R-project.org/
    ER
    TY  - ELEC
    AU  - World Health Organization
    PY  - 2018
    TI  - The top 10 causes of death
    UR  - https://www.who.int/news-room/fact-sheets
    ER

    """
}

test "a link may go on with a bracket or a capital" {
  text = """
    Roe, A. (1998). Cats. Journal of Pets, 49(8), 693–705. https://doi.org/10.1002/
    (SICI)1097-4571(199806)49:8<693::AID-ASI4>3.0.CO;2-0
    Zou, H. (2005). Nets. Verso. https://example.org/all-about-
    Nets
    """

  expect style_of(text) == "APA"
  expect read(text) == [
    "whole: Roe; year=1998; title=Cats; venue=Journal of Pets; volume=49; issue=8; pages=693–705; doi=10.1002/(SICI)1097-4571(199806)49:8<693::AID-ASI4>3.0.CO;2-0",
    "whole: Zou; year=2005; title=Nets; venue=Verso; url=https://example.org/all-about-Nets",
  ]
}

test "one that could have ended doesn't, and none goes on in a label" {
  text = """
    1. Roe A. Cats. Lancet. 2020;395(1):497-506. https://doi.org/10.1016/abc
    PubMed
    2. Roe A. Dogs. Lancet. 2021;397(2):1-9. doi: 10.1016/
    3. Li K. Owls. Lancet. 2022;399(3):10-19.
    """

  expect style_of(text) == "Vancouver"
  expect read(text) == [
    "partial: Roe; title=Cats; venue=Lancet; year=2020; volume=395; issue=1; pages=497-506; leftover=https://doi.org/10.1016/abc PubMed",
    "whole: Roe; title=Dogs; venue=Lancet; year=2021; volume=397; issue=2; pages=1-9; doi=10.1016/",
    "whole: Li; title=Owls; venue=Lancet; year=2022; volume=399; issue=3; pages=10-19",
  ]
}

test "nor in an author or a heading" {
  text = """
    Roe, A. (2020). Cats. Nature, 12(3), 1–9. https://doi.org/10.1038/
    Zou, H. (2005). Nets. Verso. https://example.org/nets-
    Week 2
    Zuse, K. (1969). Calculating space. Vieweg.
    """

  expect style_of(text) == "APA"
  expect read(text) == [
    "whole: Roe; year=2020; title=Cats; venue=Nature; volume=12; issue=3; pages=1–9; doi=10.1038/",
    "whole: Zou; year=2005; title=Nets; venue=Verso; url=https://example.org/nets-",
    "misfit: leftover=Week 2",
    "whole: Zuse; year=1969; title=Calculating space; venue=Vieweg",
  ]
}
