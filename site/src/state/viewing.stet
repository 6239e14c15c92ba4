// How the maps are drawn. Neither choice changes the study.
import ../drawing/layout { Layout }
import ../rules/agreement { Territory, Threshold, usual_threshold }
import ../rules/chart { Hue, hue_count }
import ./notebook

pub var threshold: Threshold = usual_threshold
var first_hue: Hue = 0

pub live layout = Layout { first_hue: @first_hue }
pub live territories = notebook.words.map(word => Territory(notebook.survey, word, @threshold))

pub fn set_threshold(percent: Int) { @threshold = Threshold.of(percent) else return }

pub fn cut_at(hue: Int) { @first_hue = hue.floor_mod(hue_count) }
