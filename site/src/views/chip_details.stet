// Who says what about one chip of a word.
import ../rules/agreement { Stance, Standing, Territory, speakers_with }
import ../rules/chart { Chip, chip_name }
import ../state/notebook
import ../wording { codes }
import ./parts { Swatch }

table heading(stance: Stance) -> Str {
  :includes   => "Include it"
  :leaves_out => "Leave it out"
  :not_shown  => "Not shown it"
  :no_answer  => "Didn't give the word"
}

table status(standing: Standing) -> Str {
  :core     => "is in the shared core"
  :disputed => "is disputed"
  :lone     => "was heard from only one speaker"
  :outside  => "is left out"
  :unseen   => "hasn't been asked about"
}

pub view ChipDetails(territory: Territory, chip: Chip) {
  <section class="chip-details" aria-live="polite">
    <Swatch chip={chip}/>
    <div>
      <h2>"{chip_name(chip)} {status(territory.standing(chip))}"</h2>
      <dl>
        for stance in Stance.all {
          speakers = speakers_with(stance, notebook.survey, territory.word, chip)
          if speakers.is_empty() { continue }
          <dt>{heading(stance)}</dt>
          <dd>{codes(speakers)}</dd>
        }
      </dl>
    </div>
  </section>
}

pub view Disputes(territory: Territory, chosen: Chip, on.pick: Chip) {
  live disputes = territory.sharpest_disputes()

  <section>
    <h2>"Most divided chips"</h2>
    <div class="disputes">
      for chip in @disputes[..min(@disputes.size, 8)] key chip {
        votes = territory.votes(chip)
        <button class="plain" aria-pressed={chip == chosen} on.click={on.pick(chip)}>
          <Swatch chip={chip}/>
          <b>"{chip_name(chip)} "</b>
          <small>"{votes.yes} of {votes.asked()}"</small>
        </button>
      }
    </div>
    <p class="muted">
      if @disputes.is_empty() { "None is disputed. " }
      "Click any chip on the map to see who includes it."
    </p>
  </section>
}
