// A study is a survey, which may be shared, and the team's own notes, which aren't.
import json { Json }
import unicode
import uuid { Uuid }
import ./chart { Chip }
import ./lexicon {
  Lexicon, is_combining, is_separating, is_unwritten, keeps_others, keeps_spellings, keeps_writing,
}
import ./marking { Tool, is_click, is_stroke, keeps_the_rest }
import ./speaker { Answer, Scope, Speaker, SpellingId, differ_only_in }

part bringing_in, formats

pub type SpeakerId = distinct Int

// Codes are handed out in order, so that one can't be made from a person's initials.
pub fn code(id: SpeakerId) -> Text { "S{Int(id).zero_pad(2)}" }

pub proof fn codes_differ(a: SpeakerId, b: SpeakerId) { claim (code(a) == code(b)) == (a == b) }

// Says who is the same person in two studies, where their codes may differ. It's never shown.
pub type Identity = Uuid

// The analysis and the exports are given only this, which has no names and no comments.
pub data Survey { title: Text, lexicon: Lexicon, speakers: Map<SpeakerId, Speaker> }

// Who a speaker was in the study that they were brought in from.
pub data Origin { speaker: SpeakerId, title: Text }

data Notes { name: Text = "", comments: Map<SpellingId, Text> = Map(), origin: Origin? = none }

// A new field must go in `Unchecked` too, in formats.stet.
pub type Study {
  pub readonly survey: Survey,
  notes: Map<SpeakerId, Notes> = Map(),
  next_speaker: Int = 1,
  pub is_example: Bool = false,
  // Speakers from an earlier release have none until `identify` gives them theirs.
  identities: Map<SpeakerId, Identity> = Map(),
  // They may have withdrawn their consent, so another device's backup mustn't bring them back.
  removed: Set<Identity> = Set(),
}
  // A code is never given out again, since it may be on a map that has been printed.
  claim every id, _ in @survey.speakers { Int(id) < @next_speaker }
  claim every method { @next_speaker >= old @next_speaker }
  // Nothing is kept about a speaker who has been removed, but their identity in `removed`.
  claim every id, _ in @notes { @survey.speakers.has(id) }
  claim every id, _ in @identities { @survey.speakers.has(id) }
  claim every _, identity in @identities { not @removed.has(identity) }
  // Nobody is in a study twice.
  // allow(slow-guard): a study has a few dozen speakers.
  claim every id, identity in @identities {
    every other_id, other in @identities { id == other_id or identity != other }
  }
  // Every answer and comment is about a spelling in the study, so a new word can't inherit one.
  claim every _, speaker in @survey.speakers {
    every id in speaker.spellings() { @survey.lexicon.spellings.has(id) }
  }
  claim every _, notes in @notes {
    every id, _ in notes.comments { @survey.lexicon.spellings.has(id) }
  }

pub fn Study.new(title: Str) -> Study {
  Study { survey: Survey { title, lexicon: Lexicon(), speakers: Map() } }
}

pub fn Study.set_title(edit self, title: Str) {
  claim @survey.title == title and identical(@survey.lexicon, old @survey.lexicon)
  claim keeps_answers_and_notes(old self, self)

  @survey.title = title
}

spec fn keeps_answers_and_notes(before: Study, after: Study) -> Bool {
  identical(after.survey.speakers, before.survey.speakers)
    and identical(after.notes, before.notes)
    and identical(after.identities, before.identities)
    and identical(after.removed, before.removed)
}

// The words are as they were, and so are everyone else's answers and notes.
spec fn keeps_other_speakers(id: SpeakerId, before: Study, after: Study) -> Bool {
  identical(after.survey.lexicon, before.survey.lexicon) and every other: SpeakerId {
    if other != id {
      identical(after.survey.speakers.get(other), before.survey.speakers.get(other))
        and identical(after.notes.get(other), before.notes.get(other))
        and after.identity(other) == before.identity(other)
    }
  }
}

pub fn Study.identity(self, id: SpeakerId) -> Identity? { @identities.get(id) }

pub fn Study.speaker_with(self, identity: Identity) -> SpeakerId? {
  claim every id: SpeakerId { (result == id) == (@identity(id) == identity) }
  claim if result is some(found) { @identity(found) == identity and not @removed.has(identity) }

  for id, other in @identities {
    if other == identity { return id }
  }

  none
}

pub fn Study.has_removed(self, identity: Identity) -> Bool { @removed.has(identity) }

// Whether this is someone who isn't in the study, and wasn't removed from it.
fn Study.is_stranger(self, identity: Identity) -> Bool {
  @speaker_with(identity) is none and not @removed.has(identity)
}

pub fn Study.unidentified(self) -> List<SpeakerId> {
  claim every id: SpeakerId {
    result.has(id) == (@survey.speakers.has(id) and @identity(id) is none)
  }

  @survey.speakers.keys().filter(id => not @identities.has(id))
}

// An identity lasts, so a speaker who already has one keeps it.
pub fn Study.identify(edit self, id: SpeakerId, identity: Identity) {
  require @is_stranger(identity)
  claim identical(@survey, old @survey)
    and identical(@notes, old @notes)
    and keeps_other_speakers(id, old self, self)
  claim if @survey.speakers.has(id) { @identity(id) == (old @identity(id) else identity) }

  if @survey.speakers.has(id) and not @identities.has(id) { @identities[id] = identity }
}

pub fn Study.add_speaker(edit self, identity: Identity) -> SpeakerId {
  require @is_stranger(identity)
  claim @identity(result) == identity
  claim not (old @survey).speakers.has(result) and @survey.speakers.has(result)
  claim Int(result) == old @next_speaker and keeps_other_speakers(result, old self, self)
  claim @survey.speakers.get(result) is some(speaker)
    and speaker.spellings().is_empty()
    and every spelling: SpellingId {
      every chip: Chip { speaker.saw(spelling, chip) }
    }

  id = SpeakerId(@next_speaker)
  @next_speaker += 1
  @survey.speakers[id] = Speaker()
  @identities[id] = identity
  id
}

// Takes another version of this study, without forgetting the codes and ids that this one has
// given. A tab may still have one of those chosen, and mustn't find someone or something else under
// it.
pub fn Study.restore(edit self, version: Study) {
  claim @next_speaker == max(version.next_speaker, old @next_speaker)
  claim @survey.lexicon.next_id == max(version.survey.lexicon.next_id, old @survey.lexicon.next_id)
  claim keeps_answers_and_notes(version, self)
    and identical(@survey.lexicon.spellings, version.survey.lexicon.spellings)
  claim @survey.title == version.survey.title and @is_example == version.is_example

  var survey = copy version.survey
  survey.lexicon.skip_to(@survey.lexicon.next_id)
  self = Study { ..version, survey, next_speaker: max(version.next_speaker, @next_speaker) }
}

// An older backup doesn't know who has been removed since. They stay removed, unless they're in it.
pub fn Study.restore_backup(edit self, backup: Study) {
  claim identical(@survey.speakers, backup.survey.speakers)
    and identical(@notes, backup.notes)
    and identical(@identities, backup.identities)
  claim every identity: Identity {
    @removed.has(identity)
      == (backup.removed.has(identity)
        or (old @removed.has(identity) and backup.speaker_with(identity) is none))
  }

  since = @removed.filter(identity => backup.is_stranger(identity))
  @restore(backup)
  @removed.add_all(since)
}

pub fn Study.remove_speaker(edit self, id: SpeakerId) {
  claim not @survey.speakers.has(id) and keeps_other_speakers(id, old self, self)
  claim every identity: Identity {
    @removed.has(identity) == (old @removed.has(identity) or old @identity(id) == identity)
  }

  if @identity(id) is some(identity) { @removed.add(identity) }
  @identities.retain((other, _) => other != id)
  @notes.retain((other, _) => other != id)
  @survey.speakers.retain((other, _) => other != id)
}

// Nothing differs but what this speaker saw and gave.
spec fn differ_only_for(id: SpeakerId, before: Study, after: Study) -> Bool {
  keeps_other_speakers(id, before, after)
    and identical(after.notes, before.notes)
    and identical(after.identities, before.identities)
    and identical(after.removed, before.removed)
    and after.survey.title == before.survey.title
    and after.survey.speakers.keys() == before.survey.speakers.keys()
}

// Another tab may have just removed the speaker or the spelling, and then nothing is recorded.
pub fn Study.mark(
  edit self,
  id: SpeakerId,
  spelling: SpellingId,
  tool: Tool,
  chips: Set<Chip>,
  scope: Scope = :this_word,
) {
  claim differ_only_for(id, old self, self)
  claim if old @survey.speakers.get(id) is some(before)
      and @survey.lexicon.spellings.has(spelling) {
    @survey.speakers.get(id) is some(after)
      and is_stroke(tool, scope, spelling, chips, before, after)
      and keeps_the_rest(tool, spelling, before, after)
  } else {
    identical(self, old self)
  }

  if not @survey.lexicon.spellings.has(spelling) { return }
  if edit @survey.speakers.get(id) is some(speaker) {
    tool.mark(edit speaker, spelling, chips, scope)
  }
}

pub fn Study.click(
  edit self,
  id: SpeakerId,
  spelling: SpellingId,
  tool: Tool,
  chip: Chip,
  scope: Scope = :this_word,
) {
  claim differ_only_for(id, old self, self)
  claim if old @survey.speakers.get(id) is some(before)
      and @survey.lexicon.spellings.has(spelling) {
    @survey.speakers.get(id) is some(after)
      and is_click(tool, scope, spelling, chip, before, after)
      and keeps_the_rest(tool, spelling, before, after)
  } else {
    identical(self, old self)
  }

  if not @survey.lexicon.spellings.has(spelling) { return }
  if edit @survey.speakers.get(id) is some(speaker) {
    tool.click(edit speaker, spelling, chip, scope)
  }
}

pub fn Study.add_spelling(edit self, text: Str, gloss: Str) -> SpellingId {
  claim succeeds == old @survey.lexicon.is_free(unicode.trim(text), none)
  claim keeps_answers_and_notes(old self, self)
  claim if succeeds {
    @survey.lexicon.is_written(result, text, gloss)
      and keeps_others(result, old @survey.lexicon, @survey.lexicon)
  }

  // Nobody has said anything about a new word.
  claim if succeeds {
    every id, speaker in @survey.speakers {
      not speaker.knows(result) and not speaker.has_answered(result) and @comment(id, result) == ""
    }
  }

  @survey.lexicon.add(text, gloss)
}

pub fn Study.respell(edit self, id: SpellingId, text: Str, gloss: Str) {
  claim keeps_answers_and_notes(old self, self)
    and keeps_others(id, old @survey.lexicon, @survey.lexicon)
  claim succeeds == old @survey.lexicon.is_free(unicode.trim(text), id)
  claim if fails { identical(self, old self) }
  claim if succeeds and old @survey.lexicon.spellings.has(id) {
    @survey.lexicon.is_written(id, text, gloss)
  }

  claim every other: SpellingId {
    @survey.lexicon.are_one_word(id, other) == old @survey.lexicon.are_one_word(id, other)
  }

  @survey.lexicon.respell(id, text, gloss)
}

pub fn Study.combine(edit self, a: SpellingId, b: SpellingId) {
  claim keeps_answers_and_notes(old self, self)
  claim is_combining(a, b, old @survey.lexicon, @survey.lexicon)
  claim keeps_writing(old @survey.lexicon, @survey.lexicon)

  @survey.lexicon.combine(a, b)
}

pub fn Study.separate(edit self, id: SpellingId) {
  claim keeps_answers_and_notes(old self, self)
  claim is_separating(id, old @survey.lexicon, @survey.lexicon)
  claim keeps_writing(old @survey.lexicon, @survey.lexicon)

  @survey.lexicon.separate(id)
}

// Only this spelling's chips and comments go, even if it's combined with others.
pub fn Study.remove_spelling(edit self, id: SpellingId) {
  claim not @survey.lexicon.spellings.has(id)
    and keeps_others(id, old @survey.lexicon, @survey.lexicon)
  claim every speaker, before in old @survey.speakers {
    @survey.speakers.get(speaker) is some(after) and differ_only_in(id, after, before)
  }

  claim every speaker: SpeakerId {
    @name(speaker) == old @name(speaker) and every other: SpellingId {
      other == id or @comment(speaker, other) == old @comment(speaker, other)
    }
  }

  for _, edit speaker in @survey.speakers { speaker.forget(id) }
  for _, edit notes in @notes { notes.comments.retain((other, _) => other != id) }
  @survey.lexicon.remove(id)
}

pub fn Study.origin(self, id: SpeakerId) -> Origin? { @notes.get(id)?.origin }

pub fn Study.name(self, id: SpeakerId) -> Text { @notes.get(id)?.name else "" }

pub fn Study.set_name(edit self, id: SpeakerId, name: Str) {
  claim identical(@survey, old @survey)
  claim every speaker: SpeakerId {
    @name(speaker)
      == if speaker == id and @survey.speakers.has(id) { name } else { old @name(speaker) }
  }

  claim every speaker: SpeakerId {
    every spelling: SpellingId {
      @comment(speaker, spelling) == old @comment(speaker, spelling)
    }
  }

  if @survey.speakers.has(id) { @notes.get_or_insert(id, Notes {}).name = name }
}

pub fn Study.comment(self, id: SpeakerId, spelling: SpellingId) -> Text {
  notes = @notes.get(id) else return ""
  notes.comments.get(spelling) else ""
}

pub fn Study.set_comment(edit self, id: SpeakerId, spelling: SpellingId, comment: Str) {
  spec is_known = (old @survey).speakers.has(id) and (old @survey).lexicon.spellings.has(spelling)
  claim identical(@survey, old @survey)
  claim every speaker: SpeakerId { @name(speaker) == old @name(speaker) }
  claim every speaker: SpeakerId {
    every about: SpellingId {
      @comment(speaker, about)
        == if is_known and speaker == id and about == spelling {
          comment
        } else {
          old @comment(speaker, about)
        }
    }
  }

  if not @survey.speakers.has(id) or not @survey.lexicon.spellings.has(spelling) { return }
  @notes.get_or_insert(id, Notes {}).comments[spelling] = comment
}
