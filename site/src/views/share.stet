// The screen for taking maps back to the participants.
import icons { Icon }
import ../drawing/layout { chart_height }
import ../drawing/paint { board, color_of }
import ../drawing/picture { Picture }
import ../example { has_invented_speakers }
import ../exports/answers { answers_csv }
import ../exports/paper { Paper, paper_width }
import ../exports/sheets { Subject, sheet, subjects }
import ../exports/svg { booklet, to_svg }
import ../rules/study { code }
import ../state/notebook
import ../state/viewing
import ./chart_view { Shapes }
import ./downloads { download }
import ./parts { ThresholdSlider }

live needs_warning = has_invented_speakers(notebook.study)

// A long name is cut short at its end, so the warning comes first.
live file_stem = if @needs_warning {
  "invented {notebook.survey.title}"
} else {
  notebook.survey.title
}

fn sheet_for(subject: Subject) -> Paper {
  sheet(notebook.survey, subject, viewing.threshold, viewing.layout, is_invented: @needs_warning)
}

pub view Share() {
  var picked = Subject.community
  live survey = notebook.survey
  live choices = subjects(@survey)
  live subject = if @choices.has(@picked) { @picked } else { Subject.community }
  live paper = sheet_for(@subject)

  fn download_sheet() {
    download("{@file_stem} {@subject.title()}", "svg", "image/svg+xml", to_svg(@paper).xml())
  }

  fn download_booklet() {
    sheets = @choices.map(it => sheet_for(it))
    download("{@file_stem} sheets", "html", "text/html", booklet(@survey.title, sheets).text())
  }

  fn download_answers() {
    download("{@file_stem} answers", "csv", "text/csv", answers_csv(@survey))
  }

  <header>
    <hgroup>
      <h1>"Maps to talk over"</h1>
      <p>"Speakers appear only by their codes. Names and comments are never included."</p>
    </hgroup>
  </header>
  <div class="desk">
    <div class="stack">
      <button class="primary" on.click={download_sheet()}>
        <Icon name={icons.download}/>"Download this sheet (SVG)"
      </button>
      <button on.click={download_booklet()}>
        <Icon name={icons.printer}/>"Every sheet, to print (HTML)"
      </button>
      <button on.click={download_answers()}><Icon name={icons.table}/>"Every answer (CSV)"</button>
      <ThresholdSlider/>
      <SubjectPicker
        title="Community"
        choices={@choices.filter(it => it is not :speaker(_))}
        chosen={@subject}
        on.pick={@picked = value}
      />
      <SubjectPicker
        title="One speaker"
        choices={@choices.filter(it => it is :speaker(_))}
        chosen={@subject}
        on.pick={@picked = value}
      />
      <p class="muted">
        "In a small community, people may still recognize each other's answers. Ask before you show them."
      </p>
    </div>
    <Sheet paper={@paper} title={@subject.title()} key={@subject.title()}/>
  </div>
}

view SubjectPicker(title: Str, choices: [Subject], chosen: Subject, on.pick: Subject) {
  if choices.is_empty() { return }
  <h2>{title}</h2>
  <div class="pills" role="group" aria-label={title}>
    for i, choice in choices key i {
      <button
        class="pill"
        class.term={choice is :word(_)}
        aria-pressed={choice == chosen}
        on.click={on.pick(choice)}
      >
        if choice is :speaker(id) { {code(id)} } else { {choice.title()} }
      </button>
    }
  </div>
}

view Sheet(paper: Paper, title: Str) {
  <svg
    class="sheet"
    viewBox="0 0 {paper_width} {paper.height()}"
    role="group"
    aria-label="The sheet for {title}"
  >
    for i, mark in paper.marks key i {
      match mark {
        :text(words, x, y, style) => <text
          x={x}
          y={y}
          font-size={style.size}
          font-family={style.family}
          font-weight={style.weight}
          fill={style.color}
        >
          {words}
        </text>
        :chip(tile) => <rect
          x={tile.x}
          y={tile.y}
          width={tile.width}
          height={tile.height}
          rx={tile.corner}
          fill="{color_of(tile.chip)}"
        />
        :map(picture, x, y, width) => <PlacedMap picture={picture} x={x} y={y} width={width}/>
      }
    }
  </svg>
}

view PlacedMap(picture: Picture, x: Int, y: Int, width: Int) {
  full_width = picture.layout.width()

  <g transform="translate({x} {y}) scale({F64(width) / F64(full_width)})" aria-hidden="true">
    <rect width={full_width} height={chart_height} rx="10" fill="{board}"/>
    <Shapes picture={picture} has_ticks={width >= full_width}/>
  </g>
}
