// Bringing another device's study, called the file, into this one.
part of study

// A place where one thing is recorded.
pub type Entry = name(SpeakerId) | answer(SpeakerId, SpellingId) | comment(SpeakerId, SpellingId)

pub fn Entry.speaker(self) -> SpeakerId {
  match self {
    :name(id) | :answer(id, _) | :comment(id, _) => id
  }
}

fn Entry.spelling(self) -> SpellingId? {
  match self {
    :name(_) => none
    :answer(_, id) | :comment(_, id) => id
  }
}

pub type Content = text(Text) | answer(Answer)

// What's left out goes by the file's ids, and what's replaced by this study's.
pub data Choices {
  speakers_left_out: Set<SpeakerId> = Set(),
  spellings_left_out: Set<SpellingId> = Set(),
  replaced: Set<Entry> = Set(),
}

fn written(text: Str) -> Content? {
  if is_unwritten(text) { none } else { Content.text(text) }
}

// It's none for a blank name or comment, and for a spelling that was never answered.
pub fn Study.content(self, entry: Entry) -> Content? {
  match entry {
    :name(id) => written(@name(id))
    :comment(id, spelling) => written(@comment(id, spelling))
    :answer(id, spelling) => Content.answer(try @survey.speakers.get(id)?.recorded(spelling))
  }
}

fn Study.same_spelling(self, file: Study, id: SpellingId) -> SpellingId? {
  file.survey.lexicon.find((try @survey.lexicon.spellings.get(id)).text)
}

// What the file has for the same person and spelling.
fn Study.offer(self, file: Study, entry: Entry) -> Content? {
  claim if result is some(content) { @can_hold(entry, content) }

  theirs = try file.speaker_with(try @identity(entry.speaker()))
  match entry {
    :name(_) => file.content(:name(theirs))
    :answer(_, spelling) => file.content(:answer(theirs, try @same_spelling(file, spelling)))
    :comment(_, spelling) => file.content(:comment(theirs, try @same_spelling(file, spelling)))
  }
}

// All that the file has for this study's speakers and spellings.
pub fn Study.offers(self, file: Study) -> Map<Entry, Content> {
  claim every entry: Entry { identical(result.get(entry), @offer(file, entry)) }

  entries = @entries()
  var found = Map<Entry, Content>()
  for at, entry in entries {
    invariant every it: Entry {
      if entries[..at].has(it) {
        identical(found.get(it), @offer(file, it))
      } else {
        not found.has(it)
      }
    }

    if @offer(file, entry) is some(theirs) { found[entry] = theirs }
  }

  found
}

spec fn Study.has_entry(self, entry: Entry) -> Bool {
  @survey.speakers.has(entry.speaker())
    and if entry.spelling() is some(about) { @survey.lexicon.spellings.has(about) } else { true }
}

pub fn Study.entries(self) -> List<Entry> {
  claim every entry: Entry { result.has(entry) == @has_entry(entry) }

  var found = List<Entry>()
  for id, _ in @survey.speakers {
    invariant every it: Entry {
      found.has(it) == (@has_entry(it) and not _rest.has(it.speaker()))
    }

    found.extend(entries_of(id, @survey.lexicon))
  }

  found
}

fn entries_of(id: SpeakerId, lexicon: Lexicon) -> List<Entry> {
  claim every it: Entry {
    result.has(it)
      == (it.speaker() == id
        and if it.spelling() is some(about) { lexicon.spellings.has(about) } else { true })
  }

  var found: List<Entry> = [:name(id)]
  for spelling, _ in lexicon.spellings {
    invariant every it: Entry {
      found.has(it)
        == (it.speaker() == id
          and if it.spelling() is some(about) {
            lexicon.spellings.has(about) and not _rest.has(about)
          } else {
            true
          })
    }

    found.push(:answer(id, spelling))
    found.push(:comment(id, spelling))
  }

  found
}

// The title and the removals are as they were, and everyone has the code that they had.
spec fn keeps_codes(before: Study, after: Study) -> Bool {
  after.survey.title == before.survey.title
    and identical(after.removed, before.removed)
    and every id: SpeakerId {
      if before.survey.speakers.has(id) {
        after.survey.speakers.has(id) and after.identity(id) == before.identity(id)
      }
    }
}

spec fn differ_only_in_entries(before: Study, after: Study) -> Bool {
  keeps_codes(before, after)
    and identical(after.survey.lexicon, before.survey.lexicon)
    and identical(after.identities, before.identities)
}

spec fn only_adds_speakers(before: Study, after: Study) -> Bool {
  keeps_codes(before, after)
    and identical(after.survey.lexicon, before.survey.lexicon)
    and every entry: Entry { identical(after.content(entry), before.content(entry)) }
}

spec fn Study.can_hold(self, entry: Entry, content: Content) -> Bool {
  @has_entry(entry) and match content {
    :text(text) => entry is not :answer(_, _) and not is_unwritten(text)
    :answer(_) => entry is :answer(_, _)
  }
}

fn Study.put(edit self, entry: Entry, content: Content) {
  proved require @can_hold(entry, content)
  claim differ_only_in_entries(old self, self)
  claim identical(@content(entry), some(content))
  claim every other: Entry {
    other == entry or identical(@content(other), old @content(other))
  }

  match (entry, content) {
    (:name(id), :text(name)) => @set_name(id, name)
    (:comment(id, spelling), :text(comment)) => @set_comment(id, spelling, comment)
    (:answer(id, spelling), :answer(answer)) => if edit @survey.speakers.get(id) is some(speaker) {
      speaker.set_answer(spelling, answer)
    }
    else => panic("an offer is of its entry's kind")
  }
}

// The file's speakers who aren't here and weren't removed, in the order of their codes.
pub fn Study.newcomers(self, file: Study) -> List<SpeakerId> {
  claim every id: SpeakerId {
    result.has(id) == (file.identity(id) is some(identity) and @is_stranger(identity))
  }

  file.identities.keys()
    .filter(id => file.identity(id) is some(identity) and @is_stranger(identity))
    .sorted_by(id => Int(id))
}

// Adds one of the file's speakers, with what they were shown, but nothing that they said.
fn Study.welcome(edit self, file: Study, theirs: SpeakerId) {
  claim only_adds_speakers(old self, self)
  claim every person: Identity {
    @is_stranger(person) == (old @is_stranger(person) and file.identity(theirs) != person)
  }

  identity = file.identity(theirs) else panic("a newcomer has an identity")
  speaker = file.survey.speakers.get(theirs) else panic("a newcomer is in the file")
  id = @add_speaker(identity)
  @survey.speakers[id] = speaker.without_answers()
  @notes[id] = Notes { origin: Origin { speaker: theirs, title: file.survey.title } }
}

spec fn Study.has_welcomed(self, file: Study, left_out: Set<SpeakerId>) -> Bool {
  every id, identity in file.identities { left_out.has(id) or not @is_stranger(identity) }
}

fn Study.welcome_all(edit self, file: Study, left_out: Set<SpeakerId>) {
  claim only_adds_speakers(old self, self)
  claim @has_welcomed(file, left_out)
  claim if old @has_welcomed(file, left_out) { identical(self, old self) }

  newcomers = @newcomers(file)
  for at, theirs in newcomers {
    invariant every id, identity in file.identities {
      left_out.has(id) or newcomers[at..].has(id) or not @is_stranger(identity)
    }

    invariant if old @has_welcomed(file, left_out) { identical(self, old self) }
    invariant only_adds_speakers(old self, self)

    if not left_out.has(theirs) { @welcome(file, theirs) }
  }
}

// The rule for one entry.
spec fn merged(mine: Content?, theirs: Content?, is_replaced: Bool) -> Content? {
  if theirs is not none and (mine is none or (is_replaced and mine != theirs)) {
    theirs
  } else {
    mine
  }
}

spec fn Study.has_taken_offers(self, file: Study, replaced: Set<Entry>) -> Bool {
  every it: Entry {
    identical(@content(it), merged(@content(it), @offer(file, it), replaced.has(it)))
  }
}

fn Study.take_offers(edit self, file: Study, replaced: Set<Entry>) {
  claim differ_only_in_entries(old self, self)
  claim every it: Entry {
    identical(@content(it), merged(old @content(it), @offer(file, it), replaced.has(it)))
  }

  claim if old @has_taken_offers(file, replaced) { identical(self, old self) }

  offers = @offers(file)
  for entry, theirs in offers {
    invariant if old @has_taken_offers(file, replaced) { identical(self, old self) }
    invariant differ_only_in_entries(old self, self)
    invariant every it: Entry {
      identical(
        @content(it),
        if _rest.has(it) {
          old @content(it)
        } else {
          merged(old @content(it), offers.get(it), replaced.has(it))
        },
      )
    }

    if @content(entry) is none or (replaced.has(entry) and @content(entry) != some(theirs)) {
      @put(entry, theirs)
    }
  }
}

spec fn Study.has_brought_in(self, file: Study, choices: Choices) -> Bool {
  @survey.lexicon.has_brought_in(file.survey.lexicon, choices.spellings_left_out)
    and @has_welcomed(file, choices.speakers_left_out)
    and @has_taken_offers(file, choices.replaced)
}

pub fn Study.bring_in(edit self, file: Study, choices: Choices) {
  claim keeps_codes(old self, self) and keeps_spellings(old @survey.lexicon, @survey.lexicon)
  claim every it: Entry {
    identical(@content(it), merged(old @content(it), @offer(file, it), choices.replaced.has(it)))
  }

  // Nothing that was recorded is replaced unless that's chosen, and nobody who was removed is back.
  claim every it: Entry {
    (old @content(it)) is none
      or choices.replaced.has(it)
      or identical(@content(it), old @content(it))
  }

  claim every identity in old @removed { @speaker_with(identity) is none }

  // Doing it again changes nothing.
  claim @has_brought_in(file, choices)
  claim if old @has_brought_in(file, choices) { identical(self, old self) }

  @survey.lexicon.bring_in(file.survey.lexicon, choices.spellings_left_out)
  @welcome_all(file, choices.speakers_left_out)
  @take_offers(file, choices.replaced)
}
