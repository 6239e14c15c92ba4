// Where the person is. It's kept in the query string, so that Back and a reload both work wherever
// the page is hosted.
import router
import storage
import ../rules/speaker { SpellingId }
import ../rules/study { SpeakerId }

pub type Screen = atlas | word | record | share

pub live screen = Screen.from_name(router.query("screen") else "") else Screen.atlas
pub live speaker = chosen_id(router.query("speaker")).map(number => SpeakerId(number))
pub live spelling = chosen_id(router.query("word")).map(number => SpellingId(number))

// Ids begin at 1, and 0 says that none has been chosen.
fn chosen_id(text: Text?) -> Int? {
  number = try text?.to_int()
  if number == 0 { none } else { number }
}

// Someone who looks at a map in the middle of a session has to come back to the same speaker, or
// they'd draw on another's chart. Each tab has its own session, which outlasts a reload.
live last_speaker = storage.slot("speaker", 0, area: :session, shows_notice: false)
live last_spelling = storage.slot("word", 0, area: :session, shows_notice: false)

task remember_session {
  restart on @screen, @speaker, @spelling

  if @screen != :record { return }
  if @speaker is some(id) { @last_speaker.set(Int(id)) }
  if @spelling is some(id) { @last_spelling.set(Int(id)) }
}

// A speaker or a spelling that isn't given is the session's.
pub fn record_link(speaker: SpeakerId?, spelling: SpellingId?) -> Href {
  who = speaker.map(id => Int(id)) else @last_speaker.value
  word = spelling.map(id => Int(id)) else @last_spelling.value
  "?screen=record&speaker={who}&word={word}"
}

pub fn word_link(spelling: SpellingId) -> Href { "?screen=word&word={Int(spelling)}" }
