import ./drawing/atlas_map { atlas_map }
import ./drawing/layout { Layout }
import ./example { example_study }
import ./rules/agreement { Territory, usual_threshold }
import ./views/chart_view { Chart }

view Page() {
  live survey = example_study().survey
  live territories = @survey.lexicon.words().map(word => Territory(@survey, word, usual_threshold))

  <main class="flow">
    <h1>{@survey.title}</h1>
    <Chart
      picture={atlas_map(Layout {}, @survey, @territories)}
      role="img"
      aria-label="Map of all the words"
    />
  </main>
}
