// Small pieces that several screens share.
import icons { Icon }
import ../drawing/paint { color_of }
import ../drawing/wheel { wheel_cell }
import ../rules/chart { Chip }
import ../rules/lexicon { Word }
import ../state/address { word_link }
import ../state/viewing

pub view Wheel(chips: Set<Chip>) {
  <svg class="wheel" viewBox="-50 -50 100 100" aria-hidden="true">
    <circle r="49.5" fill="#e9e9e9"/>
    <circle r="15" fill="#d6d6d6"/>
    for chip in chips.keys() key chip {
      <path
        d={wheel_cell(chip)}
        fill="{color_of(chip)}"
        stroke="{color_of(chip)}"
        stroke-width="0.4"
      />
    }
  </svg>
}

pub view Term(word: Word) {
  <a class="term" href={word_link(word.id)}>{word.label}</a>
}

pub view Swatch(chip: Chip) {
  <span class="swatch" style.background-color="{color_of(chip)}"></span>
}

pub view TurnButtons() {
  <div class="turn" role="group" aria-label="Turn the hues">
    <button
      class="ghost icon small"
      aria-label="Turn left"
      data-tip="Turn the hues left"
      on.click={viewing.cut_at(viewing.layout.first_hue + 4)}
    >
      <Icon name={icons.chevron_left}/>
    </button>
    "Turn"
    <button
      class="ghost icon small"
      aria-label="Turn right"
      data-tip="Turn the hues right"
      on.click={viewing.cut_at(viewing.layout.first_hue - 4)}
    >
      <Icon name={icons.chevron_right}/>
    </button>
  </div>
}

pub view ThresholdSlider() {
  <label class="threshold">
    <span>"Core at " <b>"{viewing.threshold}%"</b></span>
    <input
      type="range"
      aria-label="Agreement needed for the core"
      min="55"
      max="100"
      step="5"
      value={Int(viewing.threshold)}
      on.input={viewing.set_threshold(value)}
    />
  </label>
}
