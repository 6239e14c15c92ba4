// Two researchers' studies, and the steps that pass their backups between browsers.
import json
import test_tabs { BrowserTab, css }
import ../page_helpers { click_each, open_saved, record_screen }
import ../rules/fixtures { spelling, study_of }
import ../rules/study { SpeakerId, Study }

pub fn downriver() -> Study {
  var study = study_of(["kira: E16-G25; suki: F24-F28", "kira: E16-G25"])
  study.set_title("Downriver")
  study.set_name(SpeakerId(1), "Name A")
  study.set_name(SpeakerId(2), "Name B")
  study
}

pub fn upriver() -> Study {
  var study = study_of(
    ["wana:; unseen: B21-I30; Kira: E16-G20 *F18", "Kira: E16-G22; wana: E39-G40 E1-G2"],
    device: 2,
  )
  study.set_title("Upriver")
  study.respell(spelling(study, "Kira"), "Kira", "red")
  study.set_name(SpeakerId(1), "Name C")
  study.set_name(SpeakerId(2), "Name D")
  study.set_comment(SpeakerId(1), spelling(study, "Kira"), "like annatto")
  study
}

pub fn preview(tab: BrowserTab, backup: Str) {
  tab.add_file("backup.json", "application/json", backup.bytes)
  click_each(tab, ["Study", "Bring in another device's backup…"])
  tab.type(css("input[type=file]"), "backup.json")
}

pub fn bring_in(tab: BrowserTab, backup: Str) {
  preview(tab, backup)
  tab.click("Bring in")
}

// Downriver's device, once it has brought in Upriver.
pub fn pooled() -> BrowserTab {
  tab = open_saved(json.encode(downriver()), record_screen)
  bring_in(tab, json.encode(upriver()))
  tab
}

// Each word's label, meaning and figures on the atlas.
pub fn cards(tab: BrowserTab) -> List<Text> {
  tab.click("Atlas")
  tab.texts(css(".word-card > div > *")).filter(it => not it.is_empty())
}
