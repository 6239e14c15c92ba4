// The spellings that the team has written down, and which of them are taken to be one word.
// Answers belong to spellings, so combining two loses nothing and can always be taken back.
import json { Json }
import unicode
import ./speaker { SpellingId }

// The spellings that share a `group` are one word.
pub data Spelling { text: Text, gloss: Text, group: Int }

pub type Lexicon { pub readonly spellings: Map<SpellingId, Spelling> = Map(), next_id: Int = 1 }
  claim every id, spelling in @spellings { Int(id) < @next_id and spelling.group < @next_id }

pub Lexicon is Json

// A word goes by the id of its first spelling.
pub data Word { key id: SpellingId, spellings: List<SpellingId>, label: Text, gloss: Text }

pub type SpellingProblem = blank | taken(SpellingId)

pub fn Lexicon.new() -> Lexicon { Lexicon {} }

// Capitals make no difference to a spelling, but accents do.
fn Lexicon.check_spelling(self, text: Str, except: SpellingId?) {
  wanted = unicode.name_key(text)
  if wanted.is_empty() { fail SpellingProblem.blank }
  for id, spelling in @spellings {
    if except != id and unicode.name_key(spelling.text) == wanted { fail SpellingProblem.taken(id) }
  }
}

pub fn Lexicon.add(edit self, text: Str, gloss: Str) -> SpellingId {
  @check_spelling(text, none)
  id = SpellingId(@next_id)
  @next_id += 1
  @spellings[id] = Spelling { text: unicode.trim(text), gloss: unicode.trim(gloss), group: Int(id) }
  id
}

pub fn Lexicon.respell(edit self, id: SpellingId, text: Str, gloss: Str) {
  @check_spelling(text, id)
  group = (@spellings.get(id) else return).group
  @spellings[id] = Spelling { text: unicode.trim(text), gloss: unicode.trim(gloss), group }
}

pub fn Lexicon.remove(edit self, id: SpellingId) { @spellings.retain((other, _) => other != id) }

pub fn Lexicon.are_one_word(self, a: SpellingId, b: SpellingId) -> Bool {
  @spellings.get(a) is some(first)
    and @spellings.get(b) is some(second)
    and first.group == second.group
}

// Joins the two spellings' words, and no others.
pub fn Lexicon.combine(edit self, a: SpellingId, b: SpellingId) {
  claim if old @spellings.has(a) and old @spellings.has(b) {
    every id: SpellingId {
      @are_one_word(a, id) == (old @are_one_word(a, id) or old @are_one_word(b, id))
    }
  }

  kept = copy (@spellings.get(a) else return).group
  joining = copy (@spellings.get(b) else return).group
  for _, edit spelling in @spellings {
    if spelling.group == joining { spelling.group = kept }
  }
}

pub fn Lexicon.separate(edit self, id: SpellingId) {
  claim every other: SpellingId { other == id or not @are_one_word(id, other) }

  spelling = @spellings.get(id) else return
  @spellings[id] = Spelling { ..spelling, group: @next_id }
  @next_id += 1
}

// The word that this spelling is one way of writing.
pub fn Lexicon.word(self, id: SpellingId) -> Word? {
  claim if result is some(word) {
    every other: SpellingId { word.spellings.has(other) == @are_one_word(id, other) }
  }

  spellings = @spellings.keys().filter(other => @are_one_word(id, other))
  var texts = List<Text>(), glosses = List<Text>()
  for other in spellings {
    spelling = @spellings.get(other) else panic("that's one of the keys")
    texts.push(spelling.text)
    if not spelling.gloss.is_empty() { glosses.push_unique(spelling.gloss) }
  }

  Word { id: try spellings.first(), spellings, label: texts.join(" / "), gloss: glosses.join("; ") }
}

pub fn Lexicon.words(self) -> List<Word> {
  var found = List<Word>()
  for id, _ in @spellings {
    if @word(id) is some(word) and word.id == id { found.push(word) }
  }

  found
}
