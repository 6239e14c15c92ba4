// The first screen: all the words on one map, and what stands out about them.
import ../drawing/atlas_map { atlas_map }
import ../rules/agreement { Territory, users }
import ../rules/chart { Chip, chip_name }
import ../rules/relations { lookalikes, main_findings }
import ../state/address { record_link, word_link }
import ../state/notebook
import ../state/viewing
import ../wording { evidence, without_room }
import ./double_clicks { is_first_click }
import ./neighbors { combine }
import ./parts { Swatch, Term, ThresholdSlider, TurnButtons, Wheel }
import ./pickable_map { PickableMap }

pub view Atlas() {
  var picked: Chip? = none
  live survey = notebook.survey
  live picture = atlas_map(viewing.layout, @survey, viewing.territories)

  <header>
    <hgroup>
      <h1>{@survey.title}</h1>
      <p>
        "{notebook.words.size.with_noun("color word", "color words")} from {@survey.speakers.size.with_noun("speaker", "speakers")}"
      </p>
    </hgroup>
    <div class="row"><ThresholdSlider/><TurnButtons/></div>
  </header>
  <figure>
    <PickableMap
      picture={@picture}
      label="Map of all the words"
      chip={@picked}
      on.pick={@picked = value}
    />
    if not @picture.unlabeled.is_empty() {
      <p class="unlabeled">{without_room(@picture.unlabeled)}</p>
    }
    <figcaption class="legend">
      <span><i class="key core"></i>"In a word's shared core"</span>
      <span><i class="key disputed"></i>"Given by some, but in no core"</span>
      <span><i class="key dotted"></i>"A word with no core yet"</span>
      <span><i class="key outside"></i>"No word yet"</span>
      <span><i class="key unseen"></i>"Shown to nobody"</span>
    </figcaption>
    <p class="chip-words" aria-live="polite">
      if @picked is some(chip) {
        <ChipWords chip={chip}/>
      } else {
        "Click a chip to see what people call it."
      }
    </p>
  </figure>
  <div class="atlas-columns">
    <section>
      <h2>"Words"</h2>
      if notebook.words.is_empty() {
        <div class="empty">
          <p>"No words yet. Each one that you record gets a place on the map."</p>
          <a class="button primary" href={record_link(none, none)}>"Record a speaker"</a>
        </div>
      }
      <ul class="word-cards">
        for territory in viewing.territories key territory.word.id {
          <WordCard territory={territory}/>
        }
      </ul>
    </section>
    <Findings/>
  </div>
}

view ChipWords(chip: Chip) {
  live given =
    viewing.territories.filter(it => it.votes(chip).yes > 0).sorted_by(it => -it.votes(chip).yes)

  <Swatch chip={chip}/>
  <b>{chip_name(chip)}</b>
  if @given.is_empty() { <span>"Nobody has given a word for it."</span> }
  for territory in @given key Int(territory.word.id) {
    votes = territory.votes(chip)
    <span class="vote">
      <Term word={territory.word}/> " for {votes.yes} of {votes.asked()} asked"
    </span>
  }
}

view WordCard(territory: Territory) {
  word = territory.word
  core = territory.chips(:core)
  speakers = users(notebook.survey, word).size

  <li class="word-card">
    <Wheel chips={territory.heart()}/>
    <div>
      <a class="term" href={word_link(word.id)}>{word.label}</a>
      <span class="gloss">{word.gloss}</span>
      <small>
        "{speakers.with_noun("speaker", "speakers")} · {core.size} core · {territory.chips(:disputed).size} disputed"
      </small>
    </div>
  </li>
}

view Findings() {
  live findings = main_findings(notebook.survey)
  live alike = lookalikes(notebook.survey, viewing.territories)

  <section>
    <h2>"What stands out"</h2>
    if @findings.is_empty() and @alike.is_empty() {
      <p class="muted">"Nothing yet. Words are compared once two speakers have each given both."</p>
    }
    <ul class="list findings">
      for i, (first, second) in @alike key i {
        <li>
          <div>
            <span><Term word={first}/> " and " <Term word={second}/> " may be one word"</span>
            <small>"They cover much the same chips"</small>
          </div>
          <button
            class="small"
            aria-label="Combine {first.label} and {second.label}"
            on.click={if is_first_click(event) { combine(first, second) }}
          >
            "Combine"
          </button>
        </li>
      }
      for i, finding in @findings key i {
        <li>
          <div>
            <span>
              <Term word={finding.first}/>
              " {finding.verdict.relation.phrase} "
              <Term word={finding.second}/>
            </span>
            <small>{evidence(finding)}</small>
          </div>
        </li>
      }
    </ul>
  </section>
}
