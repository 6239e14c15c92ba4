// Bringing another device's study, called the file, into this one.
part of study

// A place where one thing is recorded.
pub type Entry = name(SpeakerId) | answer(SpeakerId, SpellingId) | comment(SpeakerId, SpellingId)

pub fn Entry.speaker(self) -> SpeakerId {
  match self {
    :name(id) | :answer(id, _) | :comment(id, _) => id
  }
}

pub type Content = text(Text) | answer(Answer)

// What's left out goes by the file's ids, and what's replaced by this study's.
pub data Choices {
  speakers_left_out: Set<SpeakerId> = Set(),
  spellings_left_out: Set<SpellingId> = Set(),
  replaced: Set<Entry> = Set(),
}

fn written(text: Str) -> Content? {
  if is_unwritten(text) { none } else { Content.text(text) }
}

// It's none for a blank name or comment, and for a spelling that was never answered.
pub fn Study.content(self, entry: Entry) -> Content? {
  match entry {
    :name(id) => written(@name(id))
    :comment(id, spelling) => written(@comment(id, spelling))
    :answer(id, spelling) => Content.answer(try @survey.speakers.get(id)?.recorded(spelling))
  }
}

fn Study.same_spelling(self, file: Study, id: SpellingId) -> SpellingId? {
  file.survey.lexicon.find((try @survey.lexicon.spellings.get(id)).text)
}

// What the file has for the same person and spelling.
fn Study.offer(self, file: Study, entry: Entry) -> Content? {
  theirs = try file.speaker_with(try @identity(entry.speaker()))
  match entry {
    :name(_) => file.content(:name(theirs))
    :answer(_, spelling) => file.content(:answer(theirs, try @same_spelling(file, spelling)))
    :comment(_, spelling) => file.content(:comment(theirs, try @same_spelling(file, spelling)))
  }
}

// All that the file has for this study's speakers and spellings, unless it's the same here.
pub fn Study.offers(self, file: Study) -> Map<Entry, Content> {
  claim every entry: Entry {
    result.get(entry)
      == if @offer(file, entry) == @content(entry) { none } else { @offer(file, entry) }
  }

  var found = Map<Entry, Content>()
  for entry in @entries() {
    if @offer(file, entry) is some(theirs) and @content(entry) != theirs { found[entry] = theirs }
  }

  found
}

spec fn Study.has_entry(self, entry: Entry) -> Bool {
  @survey.speakers.has(entry.speaker()) and match entry {
    :name(_) => true
    :answer(_, spelling) | :comment(_, spelling) => @survey.lexicon.spellings.has(spelling)
  }
}

pub fn Study.entries(self) -> List<Entry> {
  claim every entry: Entry { result.has(entry) == @has_entry(entry) }

  var found = List<Entry>()
  for id, _ in @survey.speakers {
    found.push(:name(id))
    for spelling, _ in @survey.lexicon.spellings {
      found.push(:answer(id, spelling))
      found.push(:comment(id, spelling))
    }
  }

  found
}

fn Study.put(edit self, entry: Entry, content: Content) {
  match (entry, content) {
    (:name(id), :text(name)) => @set_name(id, name)
    (:comment(id, spelling), :text(comment)) => @set_comment(id, spelling, comment)
    (:answer(id, spelling), :answer(answer)) => if edit @survey.speakers.get(id) is some(speaker) {
      speaker.set_answer(spelling, answer)
    }
    else => panic("an offer is of its entry's kind")
  }
}

// The file's speakers who aren't here and weren't removed, in the order of their codes.
pub fn Study.newcomers(self, file: Study) -> List<SpeakerId> {
  claim every id: SpeakerId {
    result.has(id) == (file.identity(id) is some(identity) and @is_stranger(identity))
  }

  file.identities.keys()
    .filter(id => file.identity(id) is some(identity) and @is_stranger(identity))
    .sorted_by(id => Int(id))
}

// Adds one of the file's speakers, with what they were shown, but nothing that they said.
fn Study.welcome(edit self, file: Study, theirs: SpeakerId) {
  identity = file.identity(theirs) else panic("a newcomer has an identity")
  speaker = file.survey.speakers.get(theirs) else panic("a newcomer is in the file")
  id = @add_speaker(identity)
  @survey.speakers[id] = speaker.without_answers()
  @notes[id] = Notes { origin: Origin { speaker: theirs, title: file.survey.title } }
}

fn Study.welcome_all(edit self, file: Study, left_out: Set<SpeakerId>) {
  for theirs in @newcomers(file) {
    if not left_out.has(theirs) { @welcome(file, theirs) }
  }
}

fn Study.take_offers(edit self, file: Study, replaced: Set<Entry>) {
  for entry, theirs in @offers(file) {
    if @content(entry) is none or replaced.has(entry) { @put(entry, theirs) }
  }
}

pub fn Study.bring_in(edit self, file: Study, choices: Choices) {
  @survey.lexicon.bring_in(file.survey.lexicon, choices.spellings_left_out)
  @welcome_all(file, choices.speakers_left_out)
  @take_offers(file, choices.replaced)
}
