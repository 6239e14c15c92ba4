fn labels(lexicon: Lexicon) -> List<Text> { lexicon.words().map(word => word.label) }

test "spellings are combined and separated" {
  var lexicon = Lexicon()
  (a, b) = (lexicon.add("kira", "red"), lexicon.add("tsoma", ""))
  (c, d) = (lexicon.add("quira", "red"), lexicon.add("kiira", "blood"))
  lexicon.combine(c, a)
  lexicon.combine(d, c)
  expect labels(lexicon) == ["kira / quira / kiira", "tsoma"]
  expect lexicon.word(d)?.gloss == "red; blood"
  lexicon.separate(a)
  expect labels(lexicon) == ["kira", "tsoma", "quira / kiira"]
  lexicon.remove(c)
  lexicon.combine(b, c)
  expect labels(lexicon) == ["kira", "tsoma", "kiira"]
}

test "a spelling can't be blank or written down twice" {
  var lexicon = Lexicon()
  plain = lexicon.add(" pãi ", "")
  expect lexicon.add("\u{a0}", "") fails SpellingProblem.blank
  expect lexicon.add("PA\u{303}I", "") fails SpellingProblem.taken(plain)
  other = lexicon.add("pai", "")
  expect lexicon.respell(other, "pãi", "") fails SpellingProblem.taken(plain)
  lexicon.respell(other, "Pai", "")
  expect labels(lexicon) == ["pãi", "Pai"]
}

type Few = Int where 1 <= it <= 5
type Step = add(Few) | combine(Few, Few) | separate(Few) | remove(Few)

test "every spelling is listed in just one word" (steps: List<Step>) {
  var lexicon = Lexicon()
  for step in steps {
    match step {
      :add(n) => _ = lexicon.add("word {n}", "") catch _ { continue }
      :combine(a, b) => lexicon.combine(SpellingId(a), SpellingId(b))
      :separate(n) => lexicon.separate(SpellingId(n))
      :remove(n) => lexicon.remove(SpellingId(n))
    }
  }

  listed = lexicon.words().flat_map(word => word.spellings).map(id => Int(id))
  expect listed.sorted() == lexicon.spellings.keys().map(id => Int(id))
}

// Takes spellings such as "kira=red", and then the positions of those to combine.
fn lexicon_of(spellings: [Str], combined: [Int]) -> Lexicon {
  var lexicon = Lexicon()
  ids = spellings.map(it => lexicon.add(it.cut('=').0, it.cut('=').1 else ""))
  for at in combined { lexicon.combine(ids[combined[0]], ids[at]) }
  lexicon
}

fn written(lexicon: Lexicon) -> List<Text> { lexicon.words().map(it => "{it.label}={it.gloss}") }

test "my spellings keep their text and meaning, and new ones follow in the file's order" {
  var mine = lexicon_of(["kira", "suki=green"], [])
  mine.bring_in(lexicon_of(["wana=pale", "SUKI=blue", "Kira=red", "kirá"], []), Set())
  expect written(mine) == ["kira=red", "suki=green", "wana=pale", "kirá="]
}

test "a new spelling joins the first of mine in the file's word, and mine stay as they were" {
  var mine = lexicon_of(["a", "b", "c"], [1, 2])
  mine.bring_in(lexicon_of(["x", "b", "a", "y", "c"], [0, 1, 2, 3]), Set())
  expect written(mine) == ["a=", "b / c / x / y="]
}

test "other new spellings stay combined, even if their first is left out" {
  var mine = lexicon_of(["a"], [])
  mine.bring_in(lexicon_of(["w", "x", "y", "z"], [0, 1, 3]), Set.of([SpellingId(1)]))
  expect written(mine) == ["a=", "x / z=", "y="]
}
