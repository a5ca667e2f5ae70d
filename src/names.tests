fn likeness(a: Str, b: Str) -> Likeness { compare(Name(a), Name(b)) }

test "loose spellings of one name are the same" {
  (a, b) = each(
    ("Élise Lefèvre", "LEFEVRE, Elise"),
    ("Mohamed El Fassi", "Muhammad Elfassi"),
    ("Youssef El Amrani", "Yusuf Amrani"),
    ("Abdel Kader Cherkaoui", "Abdelkader Sharqawi"),
    ("Fatima Ben Jelloun", "Mme Fatma Benjelloune"),
    ("J. Smith", "Mr John Smyth"),
    ("Anne-Marie O'Brien", "Ann Obrien"),
    ("Jürgen Müller", "Juergen Mueller"),
    ("Maria Garcia Lopez", "Maira Garcia"),
    ("مُحَمَّد العلمي", "محمد العلمي"),
  )
  expect likeness(a, b) == :same
}

test "one shared word isn't enough" {
  (a, b) = each(
    ("Mohamed Alami", "Mohamed Alaoui"),
    ("John Smith", "Mary Smith"),
    ("M. Smith", "John Smith"),
    ("M. Smith", "J. Smith"),
    ("Smith", "John Smith"),
    ("Mohamed Li", "Mohamed"),
    ("Ali Ali", "Ali Bey"),
  )
  expect likeness(a, b) == :partly
}

test "titles, particles and initials alone say nothing" {
  (a, b) = each(
    ("Mr El Fassi", "Mr El Amrani"),
    ("J S", "John Smith"),
    ("", ""),
    ("Mr", "Mr"),
    ("Li Na", "Lu Bo"),
  )
  expect likeness(a, b) == :different
}

test "it doesn't matter which name comes first" (a: Text, b: Text) {
  expect likeness(a, b) == likeness(b, a)
}
