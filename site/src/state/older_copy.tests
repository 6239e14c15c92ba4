// What the browser keeps of a study that an earlier release saved.
import json
import test_tabs { BrowserTab, TabStorageArea, css, open_tab }
import ../rules/fixtures { first_visit, first_visit_in_old_format }
import ../rules/study { SpeakerId }

with test_tabs

fn with_rosa() -> Text {
  first_visit_in_old_format()
    .replace(`"notes":[]`, `"notes":[[1,{"name":"Rosa","comments":[[1,"like annatto"]]}]]`)
}

fn without_rosa() -> Text {
  var study = first_visit()
  study.remove_speaker(SpeakerId(1))
  json.encode(study)
}

fn open_with(stored: [(Str, Text)]) -> BrowserTab {
  tab = open_tab("/")
  for (key, text) in stored { tab.store(:unsent, key, text, is_heard: false) }
  tab.visit("/?screen=record")
  tab
}

fn click_each(tab: BrowserTab, buttons: [Str]) {
  for button in buttons { tab.click(button) }
}

// The keys, in any area, whose text has her name or her comment.
fn keys_with_rosa(tab: BrowserTab) -> List<Text> {
  TabStorageArea.all.flat_map(area => tab.stored_keys(area).filter(key => {
    text = tab.stored(area, key) else ""
    text.contains("Rosa") or text.contains("annatto")
  }))
}

test "nothing is left of a speaker who is removed from an early release's study" {
  set_time_limit(120s)
  is_removed_already = each(false, true)
  tab = open_with(
    if is_removed_already {
      [("study", without_rosa()), ("study.replaced", with_rosa())]
    } else {
      [("study", with_rosa())]
    }
  )

  if not is_removed_already {
    expect keys_with_rosa(tab) == ["study"]
    click_each(tab, ["Remove speaker", "Remove"])
    tab.reload()
  }

  expect keys_with_rosa(tab).is_empty()
  tab.click("S02")
  expect tab.texts(css(".summary")) == ["30 chips in 1 region · no best example"]
}
