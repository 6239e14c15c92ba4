fn labels(lexicon: Lexicon) -> List<Text> { lexicon.words().map(word => word.label) }

test "spellings are combined and separated" {
  var lexicon = Lexicon()
  (a, b) = (lexicon.add("kira", "red"), lexicon.add("tsoma", ""))
  (c, d) = (lexicon.add("quira", "red"), lexicon.add("kiira", "blood"))
  lexicon.combine(c, a)
  lexicon.combine(d, c)
  expect labels(lexicon) == ["kira / quira / kiira", "tsoma"]
  expect lexicon.word(d)?.gloss == "red; blood"
  lexicon.separate(a)
  expect labels(lexicon) == ["kira", "tsoma", "quira / kiira"]
  lexicon.remove(c)
  lexicon.combine(b, c)
  expect labels(lexicon) == ["kira", "tsoma", "kiira"]
}

test "a spelling can't be blank or written down twice" {
  var lexicon = Lexicon()
  plain = lexicon.add(" pãi ", "")
  expect lexicon.add("\u{a0}", "") fails SpellingProblem.blank
  expect lexicon.add("PA\u{303}I", "") fails SpellingProblem.taken(plain)
  other = lexicon.add("pai", "")
  expect lexicon.respell(other, "pãi", "") fails SpellingProblem.taken(plain)
  lexicon.respell(other, "Pai", "")
  expect labels(lexicon) == ["pãi", "Pai"]
}

type Few = Int where 1 <= it <= 5
type Step = add(Few) | combine(Few, Few) | separate(Few) | remove(Few)

test "every spelling is listed in just one word" (steps: List<Step>) {
  var lexicon = Lexicon()
  for step in steps {
    match step {
      :add(n) => _ = lexicon.add("word {n}", "") catch _ { continue }
      :combine(a, b) => lexicon.combine(SpellingId(a), SpellingId(b))
      :separate(n) => lexicon.separate(SpellingId(n))
      :remove(n) => lexicon.remove(SpellingId(n))
    }
  }

  listed = lexicon.words().flat_map(word => word.spellings).map(id => Int(id))
  expect listed.sorted() == lexicon.spellings.keys().map(id => Int(id))
}
