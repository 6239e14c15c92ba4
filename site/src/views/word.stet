// The screen for one word: where its speakers agree, and where they don't.
import ../drawing/layout { cut_opposite }
import ../rules/agreement { Territory, users }
import ../rules/chart { Chip }
import ../state/address { record_link, word_link }
import ../state/notebook
import ../state/viewing
import ./chip_details { ChipDetails, Disputes }
import ./neighbors { Relations, Spellings }
import ./parts { Swatch, ThresholdSlider, TurnButtons, Wheel }
import ./speaker_maps { SpeakerMaps }
import ./word_map { WordMap }

live chosen = viewing.territories.first_where(
  it => it.word.spellings.any(id => address.spelling == id)
) else viewing.territories.first()

pub view WordScreen() {
  if @chosen is some(territory) {
    <nav class="pills" aria-label="Words">
      for other in viewing.territories key Int(other.word.id) {
        <a
          class="button pill term"
          href={word_link(other.word.id)}
          aria-current={if other.word.id == territory.word.id { "page" }}
        >
          if other.focus(notebook.survey) is some(chip) { <Swatch chip={chip}/> }
          {other.word.label}
        </a>
      }
    </nav>
    <WordDetail territory={territory} key={territory.word.id}/>
  } else {
    <div class="empty">
      <h1>"No words yet"</h1>
      <p>"Each word that you record gets a map here."</p>
      <a class="button primary" href={record_link(none, none)}>"Record a speaker"</a>
    </div>
  }
}

view WordDetail(territory: Territory) {
  var picked: Chip? = none
  live word = territory.word
  live chip =
    @picked else territory.sharpest_disputes().first() else territory.focus(notebook.survey)

  <header>
    <div class="title">
      <Wheel chips={territory.reach()}/>
      <hgroup>
        <h1>{@word.label}</h1>
        <p>
          if not @word.gloss.is_empty() { "{@word.gloss} · " }
          "given by {users(notebook.survey, @word).size} of {notebook.survey.speakers.size.with_noun("speaker", "speakers")}"
        </p>
      </hgroup>
    </div>
    <div class="row">
      <ThresholdSlider/>
      <TurnButtons/>
      <button class="ghost small" on.click={viewing.cut_at(cut_opposite(territory.reach()))}>
        "Center the word"
      </button>
    </div>
  </header>
  <WordMap territory={territory} chip={@chip} on.pick={@picked = value}/>
  if @chip is some(chip) {
    <div class="halves">
      <ChipDetails territory={territory} chip={chip}/>
      <Disputes territory={territory} chosen={chip} on.pick={@picked = value}/>
    </div>
  }
  <SpeakerMaps territory={territory}/>
  <div class="columns"><Relations word={@word}/><Spellings word={@word}/></div>
}
