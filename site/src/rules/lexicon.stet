// The spellings that the team has written down, and which of them are taken to be one word.
// Answers belong to spellings, so combining two loses nothing and can always be taken back.
import json { Json }
import unicode
import ./speaker { SpellingId }

// The spellings that share a `group` are one word.
pub data Spelling { text: Text, gloss: Text, group: Int }

pub type Lexicon {
  pub readonly spellings: Map<SpellingId, Spelling> = Map(),
  pub readonly next_id: Int = 1,
}
  claim every id, spelling in @spellings { Int(id) < @next_id and spelling.group < @next_id }
  // No spelling is blank, and none is written down twice.
  claim every _, spelling in @spellings { not unicode.name_key(spelling.text).is_empty() }
  // allow(slow-guard): a language has a few dozen color words.
  claim every id, spelling in @spellings {
    every other_id, other in @spellings {
      id == other_id or unicode.name_key(spelling.text) != unicode.name_key(other.text)
    }
  }

pub Lexicon is Json

// A word goes by the id of its first spelling.
pub data Word { key id: SpellingId, spellings: List<SpellingId>, label: Text, gloss: Text }

pub type SpellingProblem = blank | taken(SpellingId)

pub fn Lexicon.new() -> Lexicon { Lexicon {} }

// Goes on from this id, unless it has already been passed.
pub fn Lexicon.skip_to(edit self, next_id: Int) {
  claim identical(@spellings, old @spellings) and @next_id == max(old @next_id, next_id)

  @next_id = max(@next_id, next_id)
}

// Capitals make no difference to a spelling, but accents do.
pub spec fn Lexicon.is_free(self, text: Str, except: SpellingId?) -> Bool {
  not unicode.name_key(text).is_empty() and every id, spelling in @spellings {
    except == id or unicode.name_key(spelling.text) != unicode.name_key(text)
  }
}

fn Lexicon.check_spelling(self, text: Str, except: SpellingId?) {
  claim succeeds == @is_free(text, except)

  wanted = unicode.name_key(text)
  if wanted.is_empty() { fail SpellingProblem.blank }
  for id, spelling in @spellings {
    if except != id and unicode.name_key(spelling.text) == wanted { fail SpellingProblem.taken(id) }
  }
}

// Every spelling but this one is written as it was, and is in a word with the same others.
pub spec fn keeps_others(id: SpellingId, before: Lexicon, after: Lexicon) -> Bool {
  every other: SpellingId {
    other == id or after.spellings.get(other) == before.spellings.get(other)
  }
}

// The same spellings are there, with the same texts and meanings.
pub spec fn keeps_writing(before: Lexicon, after: Lexicon) -> Bool {
  every id: SpellingId {
    (was, now) = (before.spellings.get(id), after.spellings.get(id))
    now?.text == was?.text and now?.gloss == was?.gloss
  }
}

pub spec fn Lexicon.is_written(self, id: SpellingId, text: Str, gloss: Str) -> Bool {
  @spellings.get(id) is some(it)
    and it.text == unicode.trim(text)
    and it.gloss == unicode.trim(gloss)
}

pub fn Lexicon.add(edit self, text: Str, gloss: Str) -> SpellingId {
  claim succeeds == old @is_free(unicode.trim(text), none)
  claim if fails {
    identical(self, old self)
  } else {
    not old @spellings.has(result) and keeps_others(result, old self, self)
  }

  claim if succeeds { @is_written(result, text, gloss) }

  // A new spelling is a word by itself.
  claim if succeeds {
    every other: SpellingId { @are_one_word(result, other) == (other == result) }
  }

  trimmed = unicode.trim(text)
  @check_spelling(trimmed, none)
  id = SpellingId(@next_id)
  @next_id += 1
  @spellings[id] = Spelling { text: trimmed, gloss: unicode.trim(gloss), group: Int(id) }
  id
}

pub fn Lexicon.respell(edit self, id: SpellingId, text: Str, gloss: Str) {
  claim succeeds == old @is_free(unicode.trim(text), id)
  claim if fails { identical(self, old self) }
  claim if succeeds and old @spellings.has(id) { @is_written(id, text, gloss) }
  claim keeps_others(id, old self, self)
  claim every other: SpellingId { @are_one_word(id, other) == old @are_one_word(id, other) }

  trimmed = unicode.trim(text)
  @check_spelling(trimmed, id)
  group = (@spellings.get(id) else return).group
  @spellings[id] = Spelling { text: trimmed, gloss: unicode.trim(gloss), group }
}

pub fn Lexicon.remove(edit self, id: SpellingId) {
  claim not @spellings.has(id) and keeps_others(id, old self, self)

  @spellings.retain((other, _) => other != id)
}

pub fn Lexicon.are_one_word(self, a: SpellingId, b: SpellingId) -> Bool {
  @spellings.get(a) is some(first)
    and @spellings.get(b) is some(second)
    and first.group == second.group
}

// Two spellings are one word if they already were, or if one is in each of the joined words.
pub spec fn is_combining(a: SpellingId, b: SpellingId, before: Lexicon, after: Lexicon) -> Bool {
  every x: SpellingId {
    every y: SpellingId {
      after.are_one_word(x, y)
        == (before.are_one_word(x, y)
          or (before.are_one_word(a, x) and before.are_one_word(b, y))
          or (before.are_one_word(b, x) and before.are_one_word(a, y)))
    }
  }
}

// Joins the two spellings' words, and no others.
pub fn Lexicon.combine(edit self, a: SpellingId, b: SpellingId) {
  claim is_combining(a, b, old self, self) and keeps_writing(old self, self)

  kept = copy (@spellings.get(a) else return).group
  joining = copy (@spellings.get(b) else return).group
  for _, edit spelling in @spellings {
    if spelling.group == joining { spelling.group = kept }
  }
}

// This spelling is a word by itself, and any other two are together just if they were before.
pub spec fn is_separating(id: SpellingId, before: Lexicon, after: Lexicon) -> Bool {
  every x: SpellingId {
    every y: SpellingId {
      after.are_one_word(x, y) == (before.are_one_word(x, y) and (x == id) == (y == id))
    }
  }
}

pub fn Lexicon.separate(edit self, id: SpellingId) {
  claim is_separating(id, old self, self) and keeps_writing(old self, self)

  spelling = @spellings.get(id) else return
  @spellings[id] = Spelling { ..spelling, group: @next_id }
  @next_id += 1
}

// The word lists all of its spellings and no others, once each and in the order they were added.
pub spec fn Lexicon.is_word(self, word: Word) -> Bool {
  word.spellings.first() == word.id
    and word.spellings == @spellings.keys().filter(other => @are_one_word(word.id, other))
}

// The word that this spelling is one way of writing.
pub fn Lexicon.word(self, id: SpellingId) -> Word? {
  claim (result is none) == not @spellings.has(id)
  claim if result is some(word) { @is_word(word) }
  claim if result is some(word) {
    every other: SpellingId { word.spellings.has(other) == @are_one_word(id, other) }
  }

  spellings = @spellings.keys().filter(other => @are_one_word(id, other))
  var texts = List<Text>(), glosses = List<Text>()
  for other in spellings {
    spelling = @spellings.get(other) else panic("that's one of the keys")
    texts.push(spelling.text)
    if not spelling.gloss.is_empty() { glosses.push_unique(spelling.gloss) }
  }

  Word { id: try spellings.first(), spellings, label: texts.join(" / "), gloss: glosses.join("; ") }
}

spec fn Lexicon.first_of(self, id: SpellingId) -> SpellingId? {
  claim if result is some(first) { @are_one_word(id, first) } else { not @spellings.has(id) }

  @spellings.keys().filter(other => @are_one_word(id, other)).first()
}

pub fn Lexicon.words(self) -> List<Word> {
  // Each spelling is in exactly one word, so no answer is left out or analyzed twice.
  claim every id: SpellingId {
    result.count(word => word.spellings.has(id)) == if @spellings.has(id) { 1 } else { 0 }
  }

  claim every word in result { @is_word(word) }

  var found = List<Word>()
  for id, _ in @spellings {
    // A word is listed when the loop comes to its first spelling.
    invariant every spelling: SpellingId {
      found.count(word => word.spellings.has(spelling))
        == if @first_of(spelling) is some(first) and not _rest.has(first) { 1 } else { 0 }
    }

    if @word(id) is some(word) and word.id == id { found.push(word) }
  }

  found
}

// The spelling that's written this way, apart from its capitals.
pub fn Lexicon.find(self, text: Str) -> SpellingId? {
  claim every id: SpellingId {
    (result == id)
      == (@spellings.get(id) is some(it) and unicode.name_key(it.text) == unicode.name_key(text))
  }

  wanted = unicode.name_key(text)
  for id, spelling in @spellings {
    if unicode.name_key(spelling.text) == wanted { return id }
  }

  none
}

// The group here of the first spelling that the file has in this group of its own.
fn Lexicon.group_for(self, file: Lexicon, group: Int) -> Int? {
  claim if result is some(found) { found < @next_id }

  for _, theirs in file.spellings {
    if theirs.group == group and @find(theirs.text) is some(id) { return @spellings.get(id)?.group }
  }

  none
}

pub fn is_unwritten(text: Str) -> Bool { unicode.trim(text).is_empty() }

// Each spelling has the text and the group that it had, and any meaning that was written for it.
pub spec fn keeps_spellings(before: Lexicon, after: Lexicon) -> Bool {
  every id, was in before.spellings {
    after.spellings.get(id) is some(now)
      and now.text == was.text
      and now.group == was.group
      and (now.gloss == was.gloss or is_unwritten(was.gloss))
  }
}

// There's nothing more to take from this spelling of another study's.
spec fn Lexicon.has_taken(self, theirs: Spelling, is_left_out: Bool) -> Bool {
  wanted = unicode.name_key(theirs.text)
  (is_left_out or any _, mine in @spellings { unicode.name_key(mine.text) == wanted })
    and every _, mine in @spellings {
      unicode.name_key(mine.text) != wanted
        or is_unwritten(theirs.gloss)
        or not is_unwritten(mine.gloss)
    }
}

pub spec fn Lexicon.has_brought_in(self, file: Lexicon, left_out: Set<SpellingId>) -> Bool {
  every id, theirs in file.spellings { @has_taken(theirs, left_out.has(id)) }
}

// Adds another study's new spellings, but for those that are left out, and fills in blank meanings.
pub fn Lexicon.bring_in(edit self, file: Lexicon, left_out: Set<SpellingId>) {
  claim keeps_spellings(old self, self)
  claim @has_brought_in(file, left_out)
  claim if old @has_brought_in(file, left_out) { identical(self, old self) }

  mine = copy self
  for their_id, theirs in file.spellings {
    invariant keeps_spellings(mine, self) and mine.next_id <= @next_id
    invariant every id, it in file.spellings { _rest.has(id) or @has_taken(it, left_out.has(id)) }
    invariant if mine.has_brought_in(file, left_out) { identical(self, mine) }

    if @find(theirs.text) is some(id) {
      known = @spellings.get(id) else panic("it was just found")
      if is_unwritten(known.gloss) and not is_unwritten(theirs.gloss) {
        @spellings[id] = Spelling { ..known, gloss: theirs.gloss }
      }
    } else if not left_out.has(their_id) {
      id = @next_id
      group = mine.group_for(file, theirs.group) else @group_for(file, theirs.group) else id
      @next_id += 1
      @spellings[SpellingId(id)] = Spelling { ..theirs, group }
    }
  }
}
