# Color Word Territories

A page for recording how a language divides color. Circle the chips that each word covers for each
speaker, and see where a community agrees, overlaps and draws different borders. It has no server,
keeps the study in the browser, and opens without a network after the first visit.

It's written in Stet, whose pages are experimental. It has been tried only in Chromium.

    stet run --watch    # serves it at http://127.0.0.1:8080
    stet release        # writes the site to site/dist, which works in any folder

## Using it

The first visit shows an invented example. **Start your own study** replaces it.

- **Record.** Choose a speaker and a word. Draw round the chips with a loop, a box or a brush, star
  the best example, and note what was said. Mark any chips that the speaker wasn't shown. The arrow
  keys and Space work too, and the last 200 changes can be undone until the page is reloaded.
- **Atlas.** Every word's core is on one map, above the words that nest, overlap, or look like two
  spellings of one. Click a chip to see what people call it.
- **Words.** See one word's core and disputed edge, each speaker's border, and who is on each side
  of any chip. Combine or separate spellings here.
- **Share.** Download a sheet for the community, a word or a speaker, all of them to print, or the
  answers as CSV.
- **Study** has backups. A browser holds one study and may clear it, so download one often. A backup
  has names and comments in it, and neither it nor the browser's copy is encrypted.

The chart has 40 hues at 8 lightnesses, and 10 grays. It's laid out and numbered like the World
Color Survey's, but its colors are generated in Oklab. They aren't Munsell chips, and they vary with
the screen or printer, so use one device for a whole study.

## The rules

| Rule | How it's kept |
|-|-|
| The hue axis wraps, so a region that crosses the chart's edge is one region. | Proved: each chip of a set is in exactly one region, each region is connected, and touching chips are never split, where hue 40 touches hue 1. Drawing the border is only tested. |
| A chip that was never shown isn't rejected. | Proved: a chip's votes against are exactly the speakers who saw it, gave the word, and left it out. Nobody's answer has a chip that they weren't shown. |
| Words may overlap. | Proved: adding, erasing or starring chips for one spelling changes no other. |
| Combined spellings count each speaker once per chip. | Proved: a chip's votes in favor are exactly the speakers who gave it under any of the spellings, and combining or separating changes nobody's answers. Counting stars once is only tested. |
| A best example is one of the word's chips. | Proved. |
| A chip is in the **core** if at least two speakers, and at least 75% of those asked, include it. It's **disputed** if someone includes it, but fewer than that share. The slider changes the share. | Proved, along with: no core chip is opposed by most, and no disputed chip lacks someone on each side. |
| A word **seems to sit inside** another if it does for more than half of those who gave both, and for at least two. | Proved from each speaker's result. Finding that result (nine tenths of its chips are in the other, but not the reverse) is only tested. |
| Sheets and the CSV show codes, and never a speaker's name or comments. | They're made from a type that has no place for either, and it's proved that writing a name or a comment leaves that unchanged. The downloads are also tested. The title, spellings and meanings are printed as they were typed. |

The rest is only tested: which chips a gesture picks, what the screens and sheets draw, the
suggestions to combine, undo, saving and backups. Opening offline, printing, and a study of 30
speakers and 25 words were tried by hand.

## Decisions where the brief is silent

- Someone who gave no chips for a word has no vote on it, since they may never have been asked.
- A chip that only one speaker was asked about is neither core nor disputed, and is drawn round.
- Chips touch along their sides, and not at their corners. Grays touch only grays.
- What was shown is recorded for each speaker, and begins as the whole chart. If you show someone
  more chips later, go over their earlier words again, or those chips count as left out.
- A chip that a speaker gave for any word can't be marked as not shown.
- Capitals make no difference to a spelling, but accents do.
- Codes are given in order, and a removed speaker's code isn't used again.
- The page and its sheets are in English.

## The code

In site/src, rules/ has the study and its analysis, with their claims. drawing/ turns those into
shapes, which views/ puts on the page and exports/ puts in files. state/ has what's saved and chosen.
To check it all, run `stet prove --thorough` and `stet test --thorough --scripts`.

It uses Stet's look, icons, dialogs, menus, tabs, toasts, tooltips, shortcuts, uploads, undo and data
table. It leaves out these parts:

- extra/zoomable, since a drag on the chart has to draw. A narrow screen scrolls or turns the chart.
- extra/tree_view, since a word can sit inside several others, so nesting isn't a tree.
- combobox, since a language has few enough color words to show them all at once.
- extra/panes, since the chart needs the window's whole width.
