import ../drawing/paint { highlight }
import ../drawing/picture { Line }
import ../drawing/word_maps { core_border, speaker_map }
import ../rules/agreement { Territory, users }
import ../rules/departures { Departure, Order, departures }
import ../rules/lexicon { Word }
import ../rules/speaker { Speaker }
import ../rules/study { SpeakerId, code }
import ../state/address { record_link }
import ../state/notebook
import ../state/viewing
import ../wording { departure_summary, speaker_summary }
import ./chart_view { Chart, Lines }

var order = Order.by_code

// Each speaker's own map of a word, with their comments. Someone who only commented is here too.
pub view SpeakerMaps(territory: Territory) {
  live word = territory.word
  live heard = notebook.survey.speakers.keys()
    .filter(id => users(notebook.survey, @word).has(id) or not comments(id, @word).is_empty())
  live figures = departures(notebook.survey, territory)
  live core = core_border(viewing.layout, territory)

  <section>
    <header>
      <h2>"Speaker by speaker"</h2>
      if not @heard.is_empty() { <OrderButtons/> }
    </header>
    if @heard.is_empty() {
      <p class="muted">
        "Nobody has given chips for this word. "
        <a href={record_link(none, @word.id)}>"Record it"</a>
      </p>
    }
    if not @core.is_empty() { <BorderKey/> }
    <ul class="speaker-maps">
      for id in @order.arrange(@heard, @figures) key Int(id) {
        speaker = notebook.survey.speakers.get(id) else continue
        <SpeakerMap
          id={id}
          speaker={speaker}
          word={@word}
          departure={@figures.get(id)}
          core={@core}
        />
      }
    </ul>
  </section>
}

view OrderButtons() {
  <div class="segmented" role="group" aria-label="Order of speakers">
    for choice in Order.all {
      <button aria-pressed={@order == choice} on.click={@order = choice}>{choice.label}</button>
    }
  </div>
}

view BorderKey() {
  <div class="legend">
    <span><i class="own"></i>"The speaker's border"</span>
    <span><i style.background-color="{highlight}"></i>"The core's border"</span>
    <span>"A core chip that a speaker wasn't shown isn't counted as dropped."</span>
  </div>
}

fn comments(id: SpeakerId, word: Word) -> List<Text> {
  word.spellings
    .map(spelling => notebook.study.comment(id, spelling))
    .filter(it => not it.is_blank())
}

view SpeakerMap(id: SpeakerId, speaker: Speaker, word: Word, departure: Departure?, core: [Line]) {
  spelling = word.spellings.first_where(it => speaker.knows(it)) else word.id

  <li>
    <Chart
      picture={speaker_map(viewing.layout, speaker, word)}
      has_ticks={false}
      role="img"
      aria-label="{code(id)}'s map"
    >
      <g class="core-border"><Lines lines={core}/></g>
    </Chart>
    <p>
      <a href={record_link(id, spelling)}><b>{code(id)}</b></a> " "
      <small>{speaker_summary(speaker, word)}</small>
    </p>
    if departure is some(it) { <div class="departure">{departure_summary(it)}</div> }
    for i, comment in comments(id, word) key i { <blockquote>{comment}</blockquote> }
  </li>
}
