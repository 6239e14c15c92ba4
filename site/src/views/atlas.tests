// The labels on the community's map, as a browser draws them.
import test_tabs { BrowserTab, css }
import ../page_helpers { click_chip, is_within, open_study }

with test_tabs

// Whether the labels are all within the map's edges, and clear of each other.
fn are_labels_legible(tab: BrowserTab) -> Bool {
  map = tab.bounding_box(css(".map, .sheet g > rect:first-child"))
  boxes = tab.bounding_boxes(css(".place-name"))
  boxes.all(box => is_within(box, map) and boxes.count(other => other.overlaps(box)) == 1)
}

fn labels(tab: BrowserTab) -> List<Text> { tab.texts(css(".place-name")).sorted() }

test "a long word's label doesn't hide its neighbor's, at any turn or on the sheet" {
  set_time_limit(120s)
  line = each("ai: E16-G18; mamawamomawa: E18-G20", "mamawamomawa: E18-G20; ai: E16-G18")
  tab = open_study([line, line])
  for _ in 0..10 {
    tab.click("Turn left")
    expect labels(tab) == ["ai", "mamawamomawa"] and are_labels_legible(tab)
  }

  tab.click("Share")
  expect labels(tab) == ["ai", "mamawamomawa"] and are_labels_legible(tab)
}

test "two words on one chip are labeled apart, and a click on it shows both" {
  line = "pashe: A0; pashi: A0"
  tab = open_study([line, line])
  expect labels(tab) == ["pashe", "pashi"] and are_labels_legible(tab)
  click_chip(tab, "A0", chart: "Map of all the words")
  expect tab.texts(css(".chip-words .term")) == ["pashe", "pashi"]
}

test "however many words share a chip, each is labeled or named just below the map" {
  set_time_limit(120s)
  count = each(25, 70)
  words = List.filled_by(count, at => "mawoka{at.zero_pad(2)}")
  line = words.map(word => "{word}: F18").join("; ")
  tab = open_study([line, line])
  for screen in ["Atlas", "Share"] {
    tab.click(screen)
    labeled = labels(tab)
    left_off = words.filter(word => not labeled.has(word))
    expect are_labels_legible(tab) and left_off.is_empty() == (count == 25)
    below = tab.texts(css(".chart-frame + p, .sheet > g ~ text")).join(" ")
    named = "On the map, but with no room for a label: {left_off.join(", ")}"
    expect below.starts_with(named) != left_off.is_empty()
  }

  tab.click("Download this sheet (SVG)")
  file = tab.downloads()[0].text()
  expect words.all(word => file.contains(word))
}
