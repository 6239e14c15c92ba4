// Where the person is. It's kept in the query string, so that Back and a reload both work wherever
// the page is hosted.
import router
import ../rules/speaker { SpellingId }
import ../rules/study { SpeakerId }

pub type Screen = atlas | word | record | share

pub live screen = Screen.from_name(router.query("screen") else "") else Screen.atlas
pub live speaker = router.query("speaker")?.to_int().map(number => SpeakerId(number))
pub live spelling = router.query("word")?.to_int().map(number => SpellingId(number))

// Where the Record tab leads. Someone who looks at a map in the middle of a session has to come
// back to the same speaker, or they'd draw on another's chart.
pub var session_link = record_link(none, none)

task remember_session {
  restart on @screen, @speaker, @spelling

  if @screen == :record { @session_link = record_link(@speaker, @spelling) }
}

pub fn record_link(speaker: SpeakerId?, spelling: SpellingId?) -> Href {
  "?screen=record&speaker={speaker.map(id => Int(id)) else 0}&word={spelling.map(id => Int(id)) else 0}"
}

pub fn word_link(spelling: SpellingId) -> Href { "?screen=word&word={Int(spelling)}" }
