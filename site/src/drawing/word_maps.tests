import ../rules/fixtures { chips, names, spelling, study_of, word }
import ../rules/study { Study }
import ./atlas_map { atlas_map }

// S01 gave both spellings and S02 only the second. Neither saw F3, and only S01 saw F4.
fn village() -> Study {
  var study = study_of(["kira: *F1; quira: *F1 F2; unseen: F3", "quira: *F1 F2; unseen: F3 F4"])
  study.combine(spelling(study, "kira"), spelling(study, "quira"))
  study
}

fn pieces(path: Str) -> Int { path.bytes.count(it => it == 'M') }

fn full_size(picture: Picture) -> Text {
  names(Set.of(picture.tiles.filter(tile => tile.width == 24).map(tile => tile.chip)))
}

// How many sides of chips each line runs along, for those that are dotted or for the others.
fn sides(picture: Picture, is_dotted: Bool) -> List<Int> {
  picture.lines.filter(line => line.is_dotted == is_dotted).map(line => pieces(line.path))
}

// The slash that's drawn in place of F3.
const slash_at_f3 = "M115 192l14 -20"

test "a speaker's map has all of a word's spellings, and slashes what they weren't shown" {
  study = village()
  picture = speaker_map(Layout {}, study.survey.speakers.values()[0], word(study, "kira"))
  expect full_size(picture) == "F1 F2" and picture.stars.size == 1
  expect picture.hatching == slash_at_f3
  expect sides(picture, false) == [5, 5] and sides(picture, true) == [1]
}

test "the agreement map doesn't draw a chip that nobody saw as left out" {
  study = village()
  picture = agreement_map(Layout {}, study.survey, Territory(study.survey, word(study, "kira"), 75))
  expect full_size(picture) == "F1 F2"
  expect picture.hatching == slash_at_f3 and picture.tiles.size == 329
  expect sides(picture, false) == [5, 5] and sides(picture, true) == [1]
}

test "each speaker's border goes round all of a word's spellings" {
  study = village()
  territory = Territory(study.survey, word(study, "kira"), 75)
  picture = borders_map(Layout {}, study.survey, territory, none)
  expect picture.hatching == slash_at_f3
  expect sides(picture, false) == [5, 5] and sides(picture, true) == [1, 1]
}

test "the atlas slashes only the chips that nobody saw" {
  study = village()
  territory = Territory(study.survey, word(study, "kira"), 75)
  expect atlas_map(Layout {}, study.survey, [territory]).hatching == slash_at_f3
}

test "a chip that's shown for one word is still slashed on another's maps, but not on the atlas" {
  var study = study_of(["kira: F1 F2; suki: F9; unseen: F3"])
  study.mark(SpeakerId(1), spelling(study, "suki"), :seen, chips("F3"))
  (survey, speaker) = (study.survey, study.survey.speakers.values()[0])
  (text, hatching) = each(("kira", slash_at_f3), ("suki", ""))
  territory = Territory(survey, word(study, text), 75)
  expect recording_map(Layout {}, speaker, territory.word.id).hatching == hatching
  expect speaker_map(Layout {}, speaker, territory.word).hatching == hatching
  expect agreement_map(Layout {}, survey, territory).hatching == hatching
  expect sides(borders_map(Layout {}, survey, territory, none), true) == [pieces(hatching)]
  expect atlas_map(Layout {}, survey, [territory]).hatching == ""
}

test "a tile's middle is its cell's, whatever its size and whichever chips weren't shown" {
  study = study_of(["kira: F1-F4", "kira: F1 F2; unseen: F4 C11-D20"])
  (kira, layout) = (word(study, "kira"), Layout { repeats: 4 })
  picture = each(
    recording_map(layout, study.survey.speakers.values()[1], kira.id),
    agreement_map(layout, study.survey, Territory(study.survey, kira, 75)),
  )
  cells = layout.places().map(it => (it.chip, (it.x, it.y)))
  expect picture.tiles.all(tile => cells.has((tile.chip, tile.middle())))
  expect Set.of(picture.tiles.map(tile => tile.middle())).size == picture.tiles.size
}

test "the core's border runs outside a speaker's own, and is dotted where nobody saw the next chip" {
  study = village()
  lines = core_border(Layout {}, Territory(study.survey, word(study, "kira"), 75))
  expect lines.map(line => (pieces(line.path), line.is_dotted))
    == [(5, false), (5, false), (1, true)]
  own = speaker_map(Layout {}, study.survey.speakers.values()[0], word(study, "kira")).lines

  // The top of F1's cell is at 166.
  expect own[1].path.starts_with("M69 166") and lines[1].path.starts_with("M62 160")
  expect lines[1].color != own[1].color
}
