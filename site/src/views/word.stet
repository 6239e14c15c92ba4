// The screen for one word: where its speakers agree, and where they don't.
import ../drawing/cursor { move_cursor }
import ../drawing/word_maps { agreement_map }
import ../rules/agreement { Territory, users }
import ../rules/chart { Chip }
import ../state/address { record_link, word_link }
import ../state/notebook
import ../state/viewing
import ../wording { core_and_edge }
import ./chart_view { Chart, Ring, point_of }
import ./chip_details { ChipDetails, Disputes }
import ./parts { Swatch, ThresholdSlider, TurnButtons, Wheel }
import ./speaker_maps { SpeakerMaps }

live chosen = viewing.territories.first_where(
  it => it.word.spellings.any(id => address.spelling == id)
) else viewing.territories.first()

pub view WordScreen() {
  if @chosen is some(territory) {
    <nav class="pills" aria-label="Words">
      for other in viewing.territories key Int(other.word.id) {
        <a
          class="button pill term"
          href={word_link(other.word.id)}
          aria-current={if other.word.id == territory.word.id { "page" }}
        >
          if other.focus(notebook.survey) is some(chip) { <Swatch chip={chip}/> }
          {other.word.label}
        </a>
      }
    </nav>
    <WordDetail territory={territory} key={territory.word.id}/>
  } else {
    <div class="empty">
      <h1>"No words yet"</h1>
      <p>"Each word that you record gets a map here."</p>
      <a class="button primary" href={record_link(none, none)}>"Record a speaker"</a>
    </div>
  }
}

view WordDetail(territory: Territory) {
  var picked: Chip? = none
  live word = territory.word
  live chip =
    @picked else territory.sharpest_disputes().first() else territory.focus(notebook.survey)

  <header>
    <div class="title">
      <Wheel chips={territory.reach()}/>
      <hgroup>
        <h1>{@word.label}</h1>
        <p>
          if not @word.gloss.is_empty() { "{@word.gloss} · " }
          "given by {users(notebook.survey, @word).size} of {notebook.survey.speakers.size.with_noun("speaker", "speakers")}"
        </p>
      </hgroup>
    </div>
    <div class="row"><ThresholdSlider/><TurnButtons/></div>
  </header>
  <WordMap territory={territory} chip={@chip} on.pick={@picked = value}/>
  if @chip is some(chip) {
    <div class="halves">
      <ChipDetails territory={territory} chip={chip}/>
      <Disputes territory={territory} chosen={chip} on.pick={@picked = value}/>
    </div>
  }
  <SpeakerMaps word={@word}/>
}

view WordMap(territory: Territory, chip: Chip?, on.pick: Chip) {
  fn point(event: PointerEvent) {
    at = point_of(event, viewing.layout)
    on.pick(viewing.layout.chip_at(at.x, at.y) else return)
  }

  fn press(event: KeyEvent) {
    if event.ctrl or event.meta or event.alt { return }
    on.pick(move_cursor(viewing.layout, chip, event.key) else return)
    event.prevent_default()
  }

  <figure>
    <p class="summary">{core_and_edge(territory)}</p>
    <div class="chart-frame">
      <Chart
        picture={agreement_map(viewing.layout, notebook.survey, territory)}
        class="map"
        role="application"
        aria-label="Map of the word"
        tabindex="0"
        on.click={point(event)}
        on.keydown={press(event)}
      >
        if chip is some(ringed) { <Ring layout={viewing.layout} chip={ringed}/> }
      </Chart>
    </div>
    <figcaption class="legend">
      <span><i class="key core"></i>"Shared core"</span>
      <span><i class="key disputed"></i>"Disputed, larger as more include it"</span>
      <span><i class="key lone"></i>"Only one speaker asked"</span>
      <span><i class="key outside"></i>"Left out"</span>
      <span><i class="key unseen"></i>"Nobody asked"</span>
      <span>"☆ Best example"</span>
    </figcaption>
  </figure>
}
