# Color Word Territories

A page for recording how a language divides color. Circle the chips that each word covers for each
speaker, and see where a community agrees, overlaps and draws different borders. It has no server,
keeps the study in the browser, and opens without a network after the first visit.

It's written in Stet, whose pages are experimental. It has been tried only in Chromium.

    stet run --watch    # serves it at http://127.0.0.1:8080
    stet release        # writes the site to site/dist, which works in any folder

## Using it

The first visit shows an invented example, which is open for practice. **Start your own study**
replaces it.

- **Record.** Choose a speaker and a word. Draw round the chips with a loop, a box or a brush, star
  the best example, and note what was said. Mark any chips that the speaker wasn't shown. The arrow
  keys and Space work too, and the chart scrolls to keep their chip in sight. The last 200 changes
  can be undone until the page is reloaded.
- **Atlas.** Every word's core is on one map, above the words that nest, overlap, or look like two
  spellings of one. Click a chip to see what people call it.
- **Words.** See one word's core and disputed edge, each speaker's border, and who is on each side
  of any chip, and who draws it differently. Combine or separate spellings here.
- **Share.** Download a sheet for the community, a word or a speaker, all of them to print, or the
  answers as CSV.
- **Study** has backups. A browser holds one study and may clear it, so download one often. A backup
  has names and comments in it, and neither it nor the browser's copy is encrypted. If a change
  can't be saved, a warning stays in sight, and the browser asks before the tab is closed.

The chart has 40 hues at 8 lightnesses, and 10 grays. It's laid out and numbered like the World
Color Survey's, but its colors are generated in Oklab. They aren't Munsell chips, and they vary with
the screen or printer, so use one device for a whole study.

## Clicks, fingers and keys

- **The second half of a double click or tap is ignored, unless the first was on a chart.** Its
  limit: for half a second after a click elsewhere, a chart ignores any press within 32 pixels of
  that spot, even one that was meant. A later or farther press counts. A button, link or tick box
  ignores what the browser counts as a second click, so two very quick presses of Undo or Turn are
  one.
- **A pinch marks nothing, and doesn't zoom.** If a second finger touches Record's chart during a
  finger's stroke, the stroke is dropped, and no other begins until all fingers have lifted. A finger
  draws only if it's the only one on the chart, and doesn't interrupt a pen or a mouse.
- **In a field, the Undo and Redo keys are the browser's own, and give only text that the field has
  had** for this speaker and word. A press that would give any other text does nothing, as can happen
  after the page's Undo button. That button still reaches the earlier text.

## What was shown

It's kept for each speaker's answer for each spelling, and begins as the whole chart.

- **Shown** and **Not shown** change the spelling on screen, and every spelling for which that
  speaker has never given a chip, including those added later. Not shown skips the chips that they
  gave for the spelling on screen, and a skipped chip stays as it was for every spelling.
- With **All their words**, those tools change all of the speaker's spellings, and Not shown skips
  the chips given for any. It's off again whenever a speaker or a word is chosen.
- A click with Not shown, on a chip that the spelling on screen has as not shown, acts as Shown.
- Once a speaker has given a chip for a spelling, erasing its chips doesn't change what was shown.
- For combined spellings, a speaker includes a chip if they gave it under any. Otherwise they leave
  it out if it was shown under any spelling for which they have chips. Otherwise it wasn't shown.
- The atlas slashes a chip only if nobody was shown it for anything.

## Labels on the community's map

These rules are the same on the Atlas, at any turn, and on the sheet All the words.

- No label overlaps another, or goes over the map's edge. A click passes through it to the chip.
- A label goes deep inside its own territory, if it can do so without spilling onto another word's.
- Otherwise it goes nearby, with a line to a dot on its territory. Where the territories are packed
  too closely for that to be clearer, it stays on its own and spills over. On a crowded map, a line
  may pass behind other labels.
- If the map has no room at all, the label is left off, and the word is named just below the map.

## Who draws a word differently

On Words, under **Speaker by speaker**, each map has the core's border in magenta, just outside where
the speaker's own would run, and a line such as "Drops 3 core chips · adds 9". The core is the large
map's, and follows the slider.

- A speaker **drops** the core chips that they were shown for the word and left out. They **add**
  their chips that are outside the core, even one that nobody else was asked about. If both figures
  are 0, the line is "No difference from the core". A core chip that they weren't shown isn't dropped.
- **Most different first** goes by the two figures added together, with ties by code. The page begins
  on **By code**, and keeps the choice until it's reloaded. It isn't saved, or a step to undo.
- Someone who has a comment and no chips has no line, and comes last in Most different first. Their
  map still has the core's border.
- A word with no core has no lines or core borders, and both orders are by code.
- This is for the team. No sheet or CSV has the lines, the order, or a core on a speaker's map.

## Bringing in another device's work

**Bring in another device's backup…**, under Study, checks the file as Open a backup does, and
previews what's new and what differs. Nothing changes until that's accepted, which is one step to
undo. Your title stays. If your study changes meanwhile, the preview starts again. It's refused if
either study has invented speakers.

- **Each speaker has a hidden identity,** which is random, travels in backups, and alone decides who
  is the same person. Speakers from an earlier release get theirs when their backup is opened, or
  when the browser's own study is first changed or backed up. A backup without them can't be brought
  in: download it again from the device that has it.
- **New speakers** get your next unused codes, in the order of their codes in the file. The preview
  warns if one's name matches one of yours, ignoring capitals and blank names. Record shows their
  code in that file, and its title. No sheet or CSV has those, or an identity.
- **A speaker whom you removed** isn't brought back, and the preview only counts them. Their identity
  is all that's kept. If the file's study removed one of yours, the preview says who, and they stay.
  Undo doesn't count as removing. Opening a backup with the same title keeps your removals, except
  of those who are in it. Any other study has only its own.
- **Spellings** match by text, ignoring capitals. Yours keep their text and meaning, but a blank
  meaning takes the file's. New ones follow yours, in the file's order. One that the file combines
  with some of yours joins your word for the first of those, in the file's order. Other new ones stay
  combined as in the file. No two of yours are combined or separated.
- **Unticking** a new speaker or spelling leaves out its answers and comments this time, and uses no
  code.
- **An answer** is its chips, star and what was shown, and moves whole. The file's is taken where
  the speaker has never answered that spelling here. An answer whose chips were all erased is still
  an answer. A blank name or comment takes the file's too. Where both studies have an answer, a name
  or a comment, and they differ, you choose, starting on yours. Both answers' maps frame each chip
  that was given, starred or shown in one and not in the other.
- For unanswered spellings, a new speaker keeps what the file says they were shown, and a known one
  keeps yours.

## The rules

The proofs are in site/src/rules, and cover how a study changes and how its figures are worked out.
One more, in drawing/label_space.stet, keeps labels apart. The rest is only tested: that the page acts
on what you chose, what the screens, sheets and CSV show, the suggestions to combine, Undo, double
clicks, pinches, saving, deleting older copies, and backups.

| Rule | What's proved | What's only tested |
|-|-|-|
| The hue axis wraps, so a region that crosses the chart's edge is one region. | Hue 40 touches hue 1. Each chip of a set is in exactly one region, each region is connected, and touching chips are never split. | Drawing the border, and saying that regions may join where chips weren't shown. |
| A chip that a speaker wasn't shown for a word isn't a vote against that word. | A chip's votes against are exactly the speakers who left it out, and saw it under a spelling of the word for which they have chips. Nobody's answer has a chip that they weren't shown for it. A speaker who gave two words counts in comparing them unless they didn't see enough to tell, which is defined below. Nobody is said to tell two words apart if those agree wherever both were shown. | That a community that agrees gets the same finding when some saw fewer chips. The slashes and dotted borders on maps, and leaving such chips out of the suggestions to combine. |
| Words may overlap, and marking changes only what was marked. | What each tool does, by a stroke or a click. It changes one speaker, and either one spelling's chips or what they were shown. Without All their words, it changes nothing about another spelling that they've answered. If that speaker or spelling is gone, it changes nothing. | Which chips a gesture picks. |
| A best example is one of the word's chips. | The whole rule. No tool removes a star unless you move it, take it off or erase its chip. Starring takes no chip away. | |
| Combined spellings count each speaker once per chip. | A chip's votes in favor are exactly the speakers who gave it under any of the spellings, and its stars are counted the same way. | That a speaker's own map has all of the spellings. |
| Combining and separating lose nothing. | Combining joins two words and no others. Separating takes out one spelling and leaves the rest together. Neither changes an answer, what was shown, a comment or how anything is written. The list of words has each spelling in exactly one word. | A word's label and meaning. |
| The codes beside a chip say who is on each side. | Each list has exactly the speakers who include the chip, leave it out, weren't shown it or didn't give the word, once each. The lists add up to the chip's votes. | Printing them under the right heading, and each code below its own map. |
| A chip is in the **core** if at least two speakers, and at least 75% of those asked, include it. It's **disputed** if someone includes it, but fewer than that share. The slider changes the share. | Both definitions, wherever the slider is. No core chip is opposed by most, and no disputed chip lacks someone on each side. | That the share begins at 75%, that the maps and sheets follow the slider, and the order of the most divided chips. |
| A speaker's line says how they differ from the core. | They drop exactly the core chips that they were shown and left out, and add exactly their chips outside the core. Both figures are 0 exactly when they agree with the core on every chip that they were shown. If the word has a core, those who gave chips have figures, and nobody else does. | The line's wording, that it's under the right map and follows the slider and each change, and the core's border. |
| Either order lists the same speakers. | Each order rearranges the speakers that it's given, and loses or repeats nobody. One is by code. The other is by the two figures' sum, largest first, then those with no figures, with ties by code. | Who is listed, and that their maps and comments go with them. That the choice lasts until a reload, and changes no study or download. |
| A word **seems to sit inside** another if it does for more than half of those who gave both and saw enough to tell, and for at least two. It does for a speaker if nine tenths of its chips are in the other, but not the reverse. | Every finding's relation and figures follow from the speakers' answers. The findings for the atlas and the community's sheet have every word that sits inside another, the right way round. | That they also have every pair that overlaps or covers the same chips, once each, and their order and wording. |
| Every answer and comment belongs to a spelling in the study. No spelling is blank or there twice. | Every change to a study keeps to this, so a new word starts with no chips or comments. A spelling is refused only if it's blank or taken. | That the comparison ignores capitals and keeps accents. |
| What's typed is kept where it was typed. | Writing a name or a comment stores exactly that text, and changes nobody's other names or comments. Correcting a spelling leaves it in its word, with its answers. | That Undo brings back text that was typed over. |
| Removing takes only what it names. | Removing a speaker or a spelling leaves all other answers, names and comments. | That the page asks first. |
| A code isn't given twice. | No two speakers of a study have the same code. Add speaker takes the next code, and no change to a study sets that count back. | That speakers who are brought in get unused codes, and that Undo, Redo and opening a backup with the same title keep the count. The cases where a code can still be given twice are under Other rules. |
| Sheets and the CSV show codes, and never a speaker's name or comments. | Names and comments are kept apart from the answers, spellings and title, and writing one changes none of those. | That the sheets and the CSV leave them out: they're the same, byte for byte, with and without names and comments. The title, spellings and meanings are printed as they were typed, except that the CSV puts a ' before one that a spreadsheet would run as a formula. |
| Bringing in a file changes none of your codes, and replaces nothing unless you choose that. | Your title, codes and identities stay. So do your spellings' texts, written meanings and combinations, and each answer, written name and written comment that you didn't choose to replace. | New speakers' codes and origins, new spellings and their words, filling blank meanings, unticking, and what was shown for unanswered spellings. The preview and the refusals. |
| An answer that comes in is exactly the file's. | An answer that's found in the file is taken whole if you had none or you chose it, and otherwise yours stays. Names and comments go likewise. Every ticked speaker and spelling is added. | Finding the file's answer, name or comment for the same person and spelling. That the file is read as it was written. |
| The preview marks where two answers differ. | The chips to mark are exactly those that were given, starred or shown in one answer and not the other. There's at least one whenever the answers differ. | Which answers the preview lists, and framing those chips on both maps. |
| No identity is in a study twice, and bringing in doesn't bring back a removed speaker. Opening a backup that has them does. | Every change to a study keeps identities distinct. Removing a speaker remembers theirs, and bringing in never adds one that's remembered. Bringing in the same file again with the same choices changes nothing. | That identities and removals last through Undo, reloads and backups. |
| No label on the community's map hides another. | The spaces that labels are given never overlap, and are within the map. A word is refused only if none of the places that were tried for it has room. | That a label's letters fit its space, which places are tried, the lines, and that each word is labeled or named below the map. |
| A study from an earlier release opens with the same figures. | Converting one of its speakers keeps their chips and stars, and gives every spelling the chips that they were shown. | Reading the file, and that its CSV is the same, byte for byte. |

The tests compare the CSV with a plain model after random changes, and do the same for three devices
that pass backups round. Opening offline, printing, that chips stay put on every frame after a stroke,
a pen, a double tap on a button that stays in place, deleting an older copy while the browser recovers
from a crash, and a study of 30 speakers and 25 words were tried by hand.

A proof says nothing about a call that panics, as when memory runs out. `stet prove` lists nothing as
assumed, and no claim is left to tests.

**A study that's read in is checked at run time.** It's refused if it has a chip that wasn't shown,
a star outside its word, a blank or repeated spelling, or an identity that's repeated or was removed.
So is a backup whose next code or spelling
isn't numbered from 1 to a billion. Chips or a comment for a spelling that isn't in the study are
dropped, since the first release could save them, and for a backup the page says so. If the browser's
own copy can't be read, the page offers it as a file until it's deleted, even after another study is
saved in its place. That's also how an earlier release treats a study that this one has saved, so
reload any tab that was left open.

**The browser keeps no older copy of a study.** Converting one from an earlier release leaves the old
text behind, and the page deletes that at once, or when it's next opened. The exception is a copy
that's found when the study itself is missing or can't be read. It may be the only one, so the page
offers it as a file until it's deleted. Removing a speaker doesn't change a study that's offered as a
file, or a backup.

## Other rules

- Someone who gave no chips for a word has no vote on it, since they may never have been asked.
- A chip that only one speaker was asked about is neither core nor disputed, and is drawn round.
- A word's usual chips are those that most of the people asked include. They only decide whether a
  speaker **saw enough to tell** how two words compare, and are never counted as their answer. A
  speaker is left out of a finding if it would come out differently for them had they included each
  word's usual chips that they weren't shown for it. As a second, separate test, they're left out if
  it would differ had each word included the chips that they gave for the other and weren't shown for
  it. No other unshown chip leaves them out. So two words that could meet only on chips that nobody
  was shown for either "never overlap".
- Chips touch along their sides, and not at their corners. Grays touch only grays.
- Capitals make no difference to a spelling, but accents do.
- Codes are given in order, and a removed speaker's code isn't used again. Nor is one after Undo,
  or after an older backup is opened over a study with the same title. A study has no id, and its
  title stands in for one. So a code can still be given twice if an older backup is opened under
  another title or in another browser, or two devices record at once.
- Record opens the first speaker and word if none was ever chosen, and they then count as chosen.
  When the chosen one is gone, it shows no chart or fields, and asks for another. The choice is kept
  by number, so after a different study is opened it's that study's speaker with the same code.
- While any of the example's invented speakers remains, whatever is renamed, each sheet says
  "Includes invented example speakers", and the sheets' and the CSV's file names begin with "invented".
- A sheet's text is broken into lines that fit, within a word if need be. Each character is allowed
  about its width in DejaVu, a wide font: from 0.34 of the font's size for i to 1 for m or a capital,
  1.3 for anything but a plain or accented Latin letter, a digit or common punctuation, and 0.15 more
  in bold. A wider font, or a run of wider characters such as Ǆ, can still go over the edge, or
  into another label.
- The page and its sheets are in English.

## Limits

**Consent**

- Opening an older backup brings back a removed speaker, with no warning. If it has another title,
  the study also loses its removals and used codes, so a code can be given twice.
- A removal doesn't reach a third device.
- An erased name or comment returns from any file that has it.

**Bringing in**

- For a known speaker's unanswered words, your record of what was shown stays, whatever the file says.
- A chip that was clicked on and off again is an answer, so the file's answer isn't taken by default.
- A person who was added on two devices becomes two speakers, with no warning if they have no name.
  So does one in a backup from before identities that was opened twice.
- The preview doesn't mention meanings or combinations that differ.
- A spelling that you corrected or removed returns as new, unless you untick it.

**Chips that weren't shown**

- The Atlas's borders are solid beside them, and adding a speaker clears its slashes.
- "Never overlaps", a suggestion to combine, "adds" and "No difference from the core" can all rest on
  few shown chips.

**Other limits**

- Spellings that differ only in their inner spaces or their kind of apostrophe are separate.
- Undo doesn't say what it undid.
- A palm that lands on the chart before a pen is a finger's stroke.
- A large study's sheets print small.
- The gray B0 is faint on the chart.

## The code

In site/src, rules/ has the study and its analysis, with their claims. drawing/ turns those into
shapes, which views/ puts on the page and exports/ puts in files. state/ has what's saved and chosen.
To check it all, run `stet prove --thorough` and `stet test --thorough --scripts`.

It uses Stet's look, icons, dialogs, menus, tabs, toasts, tooltips, shortcuts, uploads, undo and data
table. It leaves out these parts:

- extra/zoomable, since a drag on the chart has to draw. A narrow screen scrolls or turns the chart.
- extra/tree_view, since a word can sit inside several others, so nesting isn't a tree.
- combobox, since a language has few enough color words to show them all at once.
- extra/diff_view, since a name or a comment is short, and is chosen whole.
- extra/panes, since the chart needs the window's whole width.
