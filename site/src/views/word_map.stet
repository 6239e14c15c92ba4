// The large map of one word, on which any chip can be picked.
import widgets/tabs
import ../drawing/picture { Picture }
import ../drawing/word_maps { add_neighbor, agreement_map, borders_map, pen_of }
import ../rules/agreement { Territory, users }
import ../rules/chart { Chip }
import ../rules/study { SpeakerId, code }
import ../state/notebook
import ../state/viewing
import ../wording { core_and_edge }
import ./pickable_map { PickableMap }

table Lens  | label: Str {
  agreement | "Agreement"
  borders   | "Each speaker's border"
}

var lens = Lens.agreement

pub view WordMap(territory: Territory, chip: Chip?, on.pick: Chip) {
  var neighbor_id = 0
  var lifted: SpeakerId? = none
  live others = viewing.territories.filter(it => it.word.id != territory.word.id)
  live neighbor = @others.first_where(it => Int(it.word.id) == @neighbor_id)
  live picture = draw(territory, @lifted, @neighbor)

  <div>
    <div class="bar">
      <tabs.Tabs
        id="lens"
        aria-label="What the map shows"
        items={Lens.all}
        selected={@lens}
        on.select={@lens = value}
      >
        view label(tab) { {tab.label} }
      </tabs.Tabs>
      <p class="summary">{core_and_edge(territory)}</p>
      <select
        aria-label="Word to lay over the map"
        value={if @neighbor is none { 0 } else { @neighbor_id }}
        on.change={@neighbor_id = value}
      >
        <option value="0">"Lay another word over…"</option>
        for other in @others key Int(other.word.id) {
          <option value="{Int(other.word.id)}">{other.word.label}</option>
        }
      </select>
    </div>
    <tabs.Panel id="lens" class="panel">
      <PickableMap picture={@picture} label="Map of the word" chip={chip} on.pick={on.pick(value)}/>
      match @lens {
        :agreement => <AgreementKey/>
        :borders => <SpeakerKey
          speakers={users(notebook.survey, territory.word)}
          lifted={edit @lifted}
        />
      }
    </tabs.Panel>
  </div>
}

fn draw(territory: Territory, lifted: SpeakerId?, neighbor: Territory?) -> Picture {
  var picture = match @lens {
    :agreement => agreement_map(viewing.layout, notebook.survey, territory)
    :borders => borders_map(viewing.layout, notebook.survey, territory, lifted)
  }

  if neighbor is some(other) { add_neighbor(edit picture, notebook.survey, other) }
  picture
}

view AgreementKey() {
  <div class="legend">
    <span><i class="key core"></i>"Shared core"</span>
    <span><i class="key disputed"></i>"Disputed, larger as more include it"</span>
    <span><i class="key lone"></i>"Only one speaker asked"</span>
    <span><i class="key outside"></i>"Left out"</span>
    <span><i class="key unseen"></i>"Nobody asked"</span>
    <span>"☆ Best example"</span>
  </div>
}

view SpeakerKey(speakers: [SpeakerId], edit lifted: SpeakerId?) {
  <div class="legend pens">
    for id in speakers key Int(id) {
      <button
        class="ghost small"
        aria-label="Pick out {code(id)}"
        aria-pressed={@lifted == id}
        on.click={@lifted = if @lifted == id { none } else { id }}
      >
        <i style.background-color="{pen_of(id)}"></i>{code(id)}
      </button>
    }
    <span>"A border is dotted where the next chip wasn't shown."</span>
  </div>
}
