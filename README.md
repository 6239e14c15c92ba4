# Color Word Territories

This page helps a field team record how a language divides color. You sit with a speaker, and circle
the chips on a color chart that each of their words covers. The page then shows where the community
agrees, where its borders differ, and which words overlap or sit inside others. It makes sheets to
talk over with the participants, on which each speaker appears only as a code.

It has no server. It keeps the study in the browser, and opens without a network after the first
visit. It's written in Stet, whose pages are experimental, and it has been tried only in Chromium.

    stet run --watch    # serves it at http://127.0.0.1:8080
    stet release        # writes the site to site/dist, which works in any folder

## A first study

The first visit shows an invented example, which you can practice on. These steps replace it with
three speakers and one word. A chip is named by its row's letter and its hue's number, such as F18.

1. Click **Start your own study**, type Upriver, and click **Start**. You're now on **Record**.
2. Click **Add speaker**, who gets the code S01. Click **Add word**, type kira, and click
   **Save word**.
3. Click **Box**, and drag from E16 to G20. Click **Star**, and then F18. Below the chart it says
   "15 chips in 1 region · best example F18".
4. Click **Add speaker**, and drag from E16 to G22. That gives S02 21 chips.
5. Click **Add speaker** again. Suppose that S03 never saw the chips from E20 to G22, so click
   **Not shown** and drag across those. Then click **Include**, and drag from E16 to G19. That gives
   S03 12 chips, with 9 not shown.
6. Click **Words**. It says "Core: 15 chips in 1 region · 6 disputed". The *core* is where the
   speakers agree, which is hues 16 to 20. Hue 20 is in it because both of those who saw it included
   it. Hues 21 and 22 are *disputed*, since S02 included them and S01 left them out.
7. Click **Share**, then **kira**, and then **Download this sheet (SVG)**. You get upriver-kira.svg,
   which has the same figures and each speaker's map.

The **Atlas** puts every word's core on one map, and lists the words that nest, overlap or look like
two spellings of one. On the Atlas or on Words, click a chip to see what people say about it. Share
also gives all of the sheets in one file to print, and every answer as CSV. The **Study** menu has
backups. A browser holds one study and may clear it, so download a backup often.

## What is proved, and what is only tested

Stet proves claims about the code for every input. Here they cover how a study changes and how its
figures are worked out, by the rules in the next section. No claim is assumed or left to tests,
though a proof says nothing about a call that panics, as when memory runs out.

| Subject | What is proved | What is only tested |
|-|-|-|
| Regions | Hue 40 touches hue 1. Each chip of a set is in exactly one region, each region is connected, and touching chips are never split. | Drawing borders, and saying that regions may join where chips weren't shown. |
| Marking | Each tool does just what its rule says, to one speaker, and does nothing if the speaker or spelling is gone. A best example is always one of the word's chips, and no answer has a chip that wasn't shown for it. | Which chips a gesture picks. |
| Votes | A chip's votes for and against, and its stars, follow the rules, with each speaker counted once. The lists of who is on each side are exact, and add up to the votes. | Which heading or map each code is printed under, and that a speaker's map has all of a word's spellings. |
| The core | Core and disputed chips follow their definitions, wherever the slider is. No core chip is opposed by most, and every disputed chip has someone on each side. | That the slider begins at 75% and the maps follow it, and the order of the most divided chips. |
| Who differs | The chips that a speaker drops and adds are counted exactly. Each order follows its rule, and loses or repeats nobody. | Who is listed, the wording, the core's border, and how long the choice of order lasts. |
| Comparing words | Every finding's relation and figures follow from the answers, and every nesting is reported the right way round. Nobody is said to tell two words apart if those agree wherever both were shown. | That every overlapping or matching pair is listed once, the order and wording, and the suggestions to combine. That a community that agrees gets the same finding when some saw fewer chips. |
| Spellings | None is blank or there twice, and each is in exactly one word. Combining, separating and correcting follow their rules, and change no answer or comment. Every answer and comment belongs to a spelling in the study. | How capitals and accents are compared, and a word's label and meaning. |
| Names and comments | Writing one stores exactly that text, and changes no other name or comment, nor any answer, spelling or title. | That the sheets and the CSV are the same, byte for byte, with and without them. |
| Codes and removals | No two speakers share a code or an identity. Add speaker takes the next code, and no change to a study sets that count back. Removing a speaker or a spelling leaves all other answers, names and comments. A removed speaker's identity is remembered. | That speakers who are brought in get unused codes, and that codes, identities and removals last through Undo, reloads and backups. |
| Bringing in | Your title, codes, identities, spellings and combinations stay, and nothing that you wrote or recorded is replaced unless you choose that. Where you have none or choose the file's, what's found there is taken whole. Every ticked speaker and spelling is added, but never a removed speaker. Doing it again with the same choices changes nothing. The chips to frame are exactly those that differ. | Finding the file's entry for the same person and spelling. New speakers' origins, new spellings' words, blank meanings, unticking, and what was shown for unanswered spellings. The preview and the refusals. |
| Labels | Their spaces never overlap or leave the map. A word is refused only if none of the places that were tried for it has room. | That the letters fit their space, which places are tried, the lines, and naming a word below the map. |
| Earlier releases | Converting a speaker keeps their chips and stars, and gives every spelling the chips that they were shown. | Reading the file, and that its CSV is the same, byte for byte. |

Everything else is only tested: that the page acts on what you chose, what the screens, sheets and
CSV show, Undo, double clicks, pinches, saving and backups. The tests follow the first study above.
They also compare the CSV with a plain model after random changes, and do the same for three devices
that pass backups round. A study that's read in is checked at run time, as Saving and backups says.

A few things were only tried by hand. They are opening offline, printing, a pen, a double tap on a
button that stays in place, that chips stay put on every frame after a stroke, deleting an older
copy while the browser recovers from a crash, and a study of 30 speakers and 25 words.

## The rules

### The chart

- The chart has 40 hues at 8 lightnesses, and 10 grays. It's laid out and numbered like the World
  Color Survey's, but its colors are generated in Oklab. They aren't Munsell chips, and they vary
  with the screen or printer, so use one device for a whole study.
- A **region** is a group of chips that touch along their sides, and not just at their corners. Hue
  40 touches hue 1, so a region that crosses the chart's edge is one region. Grays touch only grays.

### Recording

- An **answer** is one speaker's chips, star and record of what was shown, for one spelling. It
  begins with their first chip, and is still an answer if all of its chips are erased.
- **Include** adds chips and **Erase** takes them out, by a click, a loop, a box or a brush. A second
  click with Include takes its chip back. The arrow keys and Space work too, and the chart scrolls to
  keep their chip in sight. Words may overlap, so marking one never changes another's chips.
- **Star** marks the best example, and adds that chip if the word lacks it. It takes no chip away,
  and a star goes only if you move it, take it off or erase its chip.
- Record opens the first speaker and word if none was ever chosen, and they then count as chosen.
  When the chosen one is gone, it shows no chart or fields, and asks for another. The choice is kept
  by number, so after a different study is opened it's that study's speaker with the same code.

### What was shown

- What a speaker was shown begins as the whole chart. A chip that wasn't shown can't be given, and
  erasing an answer's chips doesn't change what was shown for it.
- **Shown** and **Not shown** change the spelling on screen, and every spelling that the speaker
  hasn't answered, including those added later. With **All their words** they change all of the
  speaker's spellings. That box is off again whenever a speaker or a word is chosen.
- Not shown skips the chips that were given for the spelling on screen, or with All their words, for
  any spelling. A skipped chip stays as it was for every spelling.
- A click with Not shown, on a chip that the spelling on screen has as not shown, acts as Shown.
- A word's maps slash the chips that weren't shown, and its border is dotted beside them. The Atlas
  slashes a chip only if nobody was shown it for anything.

### Spellings

- A spelling is refused only if it's blank or already in the study. Capitals make no difference, but
  accents do. A new spelling has no chips or comments, and a corrected one keeps its word and answers.
- On Words, combining joins two words into one, and separating takes out one spelling and leaves the
  rest together. Neither changes an answer, a comment or how anything is written.
- Removing a spelling takes its answers and comments with it. The page asks first.

### Votes and the core

- A speaker **includes** a chip if they gave it under any of a word's spellings. Otherwise they
  **leave it out** if it was shown under a spelling for which they have chips. Those two groups are
  the speakers who were **asked**, and each counts once. So nobody votes on a chip that they weren't
  shown, or on a word for which they gave no chips.
- A chip is in the **core** if at least two speakers, and at least 75% of those asked, include it.
  It's **disputed** if someone includes it, but fewer than that share. The slider changes the share.
- A chip that only one speaker was asked about is neither, and is drawn round if they included it.

### Who draws a word differently

- On Words, under **Speaker by speaker**, each map has the core's border in magenta, just outside
  where the speaker's own would run. It also has a line such as "Drops 3 core chips · adds 9". Both
  follow the slider, and a word with no core has neither.
- A speaker **drops** the core chips that they leave out. They **add** their chips that are outside
  the core, even one that nobody else was asked about. If both figures are 0, the line is "No
  difference from the core". Someone with a comment and no chips has the border, but no line.
- **Most different first** goes by the two figures added together, then lists those with no line,
  and breaks ties by code. The page begins on **By code**, and keeps your choice until it's
  reloaded. The choice isn't saved, or a step to undo.

### Comparing two words

- For one speaker, a word is inside another if nine tenths of its chips are in the other, but not
  the reverse. It **seems to sit inside** if that holds for at least two speakers, and for more than
  half of those who gave both words and saw enough to tell.
- A speaker **saw enough to tell** unless one of two separate trials would change how the words
  compare for them. The first adds to each word its usual chips that they weren't shown for it, which
  are those that most of the people asked include. The second adds to each word the chips that they
  gave for the other and weren't shown for it. Neither trial counts as their answer, and no other
  unshown chip matters. So two words that could meet only on chips that nobody was shown for either
  "never overlap".
- A suggestion to combine leaves out the chips that nobody was asked about for one of the words.

### Labels on the community's map

- On the Atlas, at any turn, and on the sheet All the words, no label overlaps another or goes over
  the map's edge. A click passes through a label to the chip.
- A label goes deep inside its own territory, if it can do so without spilling onto another word's.
  Otherwise it goes nearby, with a line to a dot on its territory, and that line may pass behind
  other labels. Where the map is too crowded for that to be clearer, it stays and spills over.
- If the map has no room at all, the label is left off, and the word is named just below the map.

### Sheets and the CSV

- They show speakers only by their codes. They never have a name, a comment, an identity, or where a
  speaker was brought in from. Nor do they have the lines, order or magenta border from Speaker by
  speaker, which are for the team.
- They're in English, as the page is. The title, spellings and meanings are printed as they were
  typed, except that the CSV puts a ' before one that a spreadsheet would run as a formula.
- While any of the example's invented speakers remains, whatever is renamed, each sheet says
  "Includes invented example speakers", and the file names begin with "invented".
- A sheet's text is broken into lines that fit, within a word if need be. Each character is allowed
  about its width in DejaVu, a wide font. That runs from 0.34 of the font's size for i to 1 for m or
  a capital. It's 1.3 for anything but a Latin letter, a digit or common punctuation, and 0.15 more
  in bold.

### Speakers

- Codes are given in order. A code isn't given again after a removal, after Undo, or after an older
  backup is opened over a study with the same title. A study has no id, so its title stands for one.
- Each speaker has a hidden **identity**, which is random, travels in backups, and alone decides who
  is the same person. Speakers from an earlier release get theirs when their backup is opened, or
  when the browser's own study is first changed or backed up.
- Removing a speaker takes their answers, name and comments, and keeps only their identity. The page
  asks first. Undoing a speaker's arrival doesn't count as removing them. A removal doesn't change a
  backup, or a leftover copy that's being offered.
- Opening a backup with the same title keeps your removals, except of those who are in it. Any other
  study has only its own.

### Saving and backups

- Each change is saved in the browser. If that fails, a warning stays in sight, and the browser asks
  before the tab is closed. The last 200 changes can be undone until the page is reloaded.
- A backup has names and comments in it, and neither it nor the browser's copy is encrypted.
- A study isn't read if it has a chip that wasn't shown, a star outside its word, a blank or repeated
  spelling, or an identity that's repeated or was removed. Nor is a backup whose next code or
  spelling isn't numbered from 1 to a billion. Chips or a comment for a spelling that isn't in the
  study are dropped, since the first release could save them, and for a backup the page says so.
- Two kinds of **leftover copy** are offered as files until you delete them, even after another
  study is saved. The **unreadable** one is the browser's own study, if that couldn't be read. An
  earlier release can't read what this one saves, so reload any tab that was left open.
- The **older** one is the text that's left when an earlier release's study is converted. It's
  offered only if it's found when the study itself is missing or unreadable, since it may be the only
  copy. Otherwise the page deletes it at once, or when it's next opened.

### Bringing in another device's work

- **Bring in another device's backup…**, under Study, checks the file as Open a backup does, and
  previews what's new and what differs. Nothing changes until you accept, which is one step to undo.
  If your study changes meanwhile, the preview starts again. Your title and codes always stay.
- It's refused if either study has invented speakers. So is a backup without identities, which you
  should download again from the device that has it.
- New speakers get your next unused codes, in the order of their codes in the file, and keep its
  record of what they were shown. The preview warns if one's name matches one of yours, ignoring
  capitals and blank names. Record shows their code in that file, and its title.
- A speaker whom you removed isn't brought back, and the preview only counts them. If the file's
  study removed one of yours, the preview says who, and they stay.
- Spellings match by their text. Yours keep their text and meaning, but a blank meaning takes the
  file's, and no two of yours are combined or separated. New ones follow yours, in the file's order.
  One that the file combines with some of yours joins your word for the first of those, in the
  file's order. Other new ones stay combined as in the file.
- Unticking a new speaker or spelling leaves out its answers and comments this time, and uses no code.
- The file's answer, name or comment is taken whole where you have none, or yours is a blank text.
  Where both studies have one and they differ, you choose, starting on yours. Both answers' maps
  frame each chip that was given, starred or shown in one and not in the other.

### Clicks, fingers and keys

- The second half of a double click or tap is ignored, unless the first was on a chart. For half a
  second after a click elsewhere, a chart ignores any press within 32 pixels of that spot, even one
  that was meant. A button, link or tick box ignores what the browser counts as a second click, so
  two very quick presses of Undo, Redo or Turn count as one. A third press of those counts again,
  but a third on Combine or Separate doesn't.
- A pinch marks nothing, and doesn't zoom. If a second finger touches Record's chart during a
  finger's stroke, the stroke is dropped, and no other begins until all fingers have lifted. A finger
  draws only if it's the only one on the chart, and doesn't interrupt a pen or a mouse.
- In a field, the Undo and Redo keys are the browser's own, and give only text that the field has had
  for this speaker and word. A press that would give any other text does nothing, as can happen after
  the page's Undo button. That button still brings back earlier text, even if it was typed over.

## Limits

**Consent**

- Opening an older backup brings back a removed speaker, with no warning. Under another title, or in
  another browser, it also loses removals and used codes. A code can then be given twice, as it can
  when two devices record at once.
- A removal doesn't reach a third device.
- An erased name or comment returns from any file that has it.

**Bringing in**

- A known speaker's unanswered words keep your record of what was shown, whatever the file says.
- A chip that was clicked on and off again is an answer, so the file's answer isn't taken by default.
- A person who was added on two devices becomes two speakers, with no warning if they have no name.
  So does one in a backup from before identities that was opened twice.
- The preview doesn't mention meanings or combinations that differ.
- A spelling that you corrected or removed returns as new, unless you untick it.

**Chips that weren't shown**

- The Atlas's borders are solid beside them, and adding a speaker clears its slashes.
- "Never overlaps", a suggestion to combine, "adds" and "No difference from the core" can all rest on
  few shown chips.

**Other limits**

- Spellings that differ only in their inner spaces or their kind of apostrophe are separate.
- Undo doesn't say what it undid.
- A palm that lands on the chart before a pen is a finger's stroke.
- A large study's sheets print small. A font that's wider than DejaVu, or a run of very wide
  characters such as Ǆ, can go over a sheet's edge or into another label.
- The gray B0 is faint on the chart.

## The code

In site/src, rules/ has the study, its file formats and its analysis, with their claims. drawing/
turns those into shapes, and its label_space.stet has the claims about labels. views/ puts the shapes
on the page, and exports/ puts them in files. state/ has the open study, with its saving, Undo and
leftover copies, and what's chosen on screen. The page's tests share page_helpers.tests. To check it
all, run `stet prove --thorough` and `stet test --thorough --scripts`.

It uses Stet's look, icons, dialogs, menus, tabs, toasts, tooltips, shortcuts, uploads, undo and data
table. It leaves out these parts:

- extra/zoomable, since a drag on the chart has to draw. A narrow screen scrolls or turns the chart.
- extra/tree_view, since a word can sit inside several others, so nesting isn't a tree.
- combobox, since a language has few enough color words to show them all at once.
- extra/diff_view, since a name or a comment is short, and is chosen whole.
- extra/panes, since the chart needs the window's whole width.
