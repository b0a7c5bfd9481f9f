// Entries as people write them, including many that fit their style badly or not at all.

// `plain` has entries that fit, and are enough to choose the style.
pub data Samples { style: Text, plain: List<Text>, awkward: List<Text> }

pub const samples: List<Samples> = [
  Samples {
    style: "APA",
    plain: [
      "Adams, J. (2001). Cats and dogs. Animal Studies, 3(2), 10–20.",
      "Miller, G. A. (1956). The magical number seven. Psychological Review, 63(2), 81–97.",
    ],
    awkward: [
      "Li, K. (2020). A reply to Smith (2019). PLoS ONE, 12(3), 1–2.",
      "Li, K. (2020). Comment on Smith, J. (2019). J. Biol. Chem., 12(3), 1–2.",
      "Li, K. (2020). Cats – A study. Working Paper 12. Washington, DC: World Bank.",
      "Li, K. (2020). Cats. Retrieved 1 May 2021, from https://a.org (Original work published 1900)",
      "A. García Márquez, G. (2020). Cats. Penguin.",
      "3M Company, Annual report, 2019.",
    ],
  },
  Samples {
    style: "Harvard",
    plain: [
      "Shirazi, T. (2010) ‘Placements’, Teacher Education, 33(3), pp. 323–326.",
      "Li, K. and Doe, J. (2012) ‘Cats’, Nature, 4(1), pp. 1–9.",
    ],
    awkward: [
      "Bell, J. (2014) Research. 6th edn. Milton Keynes, U.K.: Open University Press.",
      "Department of Health (2011) Health. Available at: https://a.org (Accessed: 3 May 2020).",
      "Notes on the Ofsted (2019) Annual Report. London: Ofsted.",
    ],
  },
  Samples {
    style: "MLA",
    plain: [
      "Achebe, Chinua. “An Image of Africa.” Massachusetts Review, vol. 18, no. 4, 1977, pp. 782-94.",
      "Morrison, Toni. Beloved. Knopf, 1987.",
    ],
    awkward: [
      "Achebe, Chinua. Anthills of the Savannah. A Novel. Anchor Books, 1987.",
      "Wenders, Wim. Paris, Texas. The Screenplay. Ecco, 1984.",
      "Borroff, Marie. “Sound.” PMLA, vol. 107, 1992, pp. 131-44. JSTOR, www.a.org. Accessed 1 May 2019.",
      "Borroff, Marie. “Sound.” PMLA, vol. 107, 1992, pp. 131-44. Project MUSE, doi:10.1353/x.",
      "“Fish of the Sea.” Time. New York. Time Inc., 1999.",
      "S. Boyd and L. Vandenberghe, Convex Optimization. Cambridge, U.K.: Cambridge Univ. Press, 2004.",
    ],
  },
  Samples {
    style: "Chicago",
    plain: [
      "Anderson, Benedict. 1983. Imagined Communities. London: Verso.",
      "Keng, Shao-Hsun. 2017. “Taiwan.” Human Capital 11 (1): 1–34.",
    ],
    awkward: [
      "Bourdieu, Pierre. 1977. Outline. Translated by Richard Nice. Cambridge, MA: MIT Press.",
      "Roe, Ann. 1977. Letters. Reprinted by Penguin Books. 2001. With a new preface.",
      "Manjoo, Farhad. 2017. “Snap Makes a Bet.” New York Times, March 8, 2017.",
      "Letter from Jane Doe, Chicago Public Library. 1999. Box 4.",
    ],
  },
  Samples {
    style: "IEEE",
    plain: [
      "C. E. Shannon, “Noise,” Proc. IRE, vol. 37, no. 1, pp. 10–21, 1949.",
      "Y. LeCun, “Deep learning,” Nature, vol. 521, pp. 436–444, 2015.",
    ],
    awkward: [
      "S. Boyd and L. Vandenberghe, Convex Optimization. Cambridge, U.K.: Cambridge Univ. Press, 2004.",
      "Jean A. B. Smith, “Cats,” J. Biol. Chem., 2020.",
      "Selected papers, edited by J. Smith, Cats. Providence, RI: Amer. Math. Soc., 2004.",
    ],
  },
  Samples {
    style: "Vancouver",
    plain: [
      "Bland JM, Altman DG. Measuring agreement. Lancet. 1986;1:307-10.",
      "Higgins JPT. Measuring inconsistency. BMJ. 2003;327(7414):557-60.",
    ],
    awkward: [
      "World Health Organization. Tuberculosis [Internet]. Geneva: WHO; 2020 [cited 2021 Mar 3]. Available from: https://a.org",
      "Holick MF. Vitamin D. A review. N Engl J Med. 2007;357:266-81.",
      "Li K. Type 1 Diabetes. Part 3. Diet. Lancet. 2020;1:2-3.",
      "Li K. Studies on cats. 2. Behaviour. Nat. Hum. Behav. 2020;4:1-9.",
      "Li K. Cats. Lancet. 2020;1:2. Comment on Doe J. Dogs. Lancet. 2019;1:2.",
      "Li K. Cats. National Research Council. Committee on Cats. Washington: NAP; 2002.",
    ],
  },
  Samples {
    style: "ACM",
    plain: [
      "Leslie Lamport. 1978. Time, clocks, and events. Commun. ACM 21, 7 (July 1978), 558–565.",
      "Edgar F. Codd. 1970. A relational model. Commun. ACM 13, 6 (June 1970), 377–387.",
    ],
    awkward: [
      "Kim Li and Mary Jane Smith. 2019. Cats. In Proceedings of CHI. 2019. ACM, New York, NY, 1–10.",
      "Sarah Cohen and Werner Nutt. 2007. Deciding. J. ACM 54, 2, Article 5 (April 2007), 50 pages.",
      "The 3GPP Working Group. 2019. Release notes.",
    ],
  },
]
