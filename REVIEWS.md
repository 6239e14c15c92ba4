# Reviews

## 2027-01-09, of b76f2fb

I drove the built page in Chromium. On 30 random studies, with unshown chips, combined spellings and
regions across the chart's edge, the speakers' lines, both orders, the relations between words and
the CSV all matched a separate model. I also tried Undo from each kind of focus, a stroke that ends
off the chart, accents and control characters, a killed browser, full storage with two tabs, opening
offline, a phone's width, upgrading from earlier releases, and bringing in. With 90 speakers and 40
words, the slowest step was downloading every sheet, at under 6 seconds.

### Bugs, worst first

**1. A removed speaker's name, comments and answers stay in the browser, if the study began on an
early release.**

- *Input.* On the page as it was at 8002121, before what was shown was kept with each word, start a
  study. Add a speaker named Rosa, with chips for kira and the comment "like annatto". Load today's
  page at the same address, remove the speaker, and reload. To skip the old build, store a study in
  the format of `first_visit_in_old_format`, with a name and a comment, as the browser's own copy.
- *Right answer.* Nothing of Rosa's is left but her hidden identity. The question says "Their chips,
  comments and name will go too", and README.md says "Their identity is all that's kept". A speaker
  may be removed because they withdrew their consent.
- *What it did.* The whole old study, with "Rosa", "like annatto" and her chips, is still in
  localStorage as plain text, under `stet-account/:unsent/study.replaced`. It's still there after
  starting a new study and restarting the browser. The page doesn't mention it, and has no way to
  delete it. A study in the format from just before identities left no such copy.

**2. On the community's map, one word's label can hide another's.**

- *Input.* Add ai and then mamawamomawa. Two speakers each give rows E to G of hues 16 to 18 for ai,
  and of hues 18 to 20 for mamawamomawa. Look at the Atlas, or download the sheet All the words.
- *Right answer.* Both labels can be read, since nothing else on the map says whose border is whose,
  and the sheet is for talking over with the participants. Rows E and G have room.
- *What it did.* "mamawamomawa" is printed over "ai", which can't be seen, so both territories seem
  to be mamawamomawa. Two words with the same one-chip core also collide: pashe and pashi, both on
  white (A0), read as "pashie".

### For the owner to decide

I saw each of these. README.md gives the rule behind the first eight, and each could hurt a user.

1. **Opening an older backup brings back a removed speaker,** with their name and answers, and no
   warning. Only bringing in keeps them out.
2. **A new title loses removals and used codes.** Remove S02, rename the study, and open a backup from
   before S02 was added. Another device's file then offers the removed person as a new speaker, already
   ticked, and Add speaker gives S02 again, though it may be on a printed sheet.
3. **Most different first can rank by who was shown more.** Three speakers weren't shown hues 21 to
   40. A fourth was, and gives the 15 core chips and 30 chips there. They come first with "adds 30",
   above someone who drops 9 of the 15. And as README.md's open question says, someone who saw and
   gave only half of the core has "No difference from the core".
4. **Bringing in can turn unshown chips into shown ones, for later words.** The other device marked
   hues 21 to 40 as Not shown for a speaker whom both have. After bringing in, that speaker's
   unanswered words have the whole chart as shown, and the preview doesn't cover it. Unless that's
   marked again, their next answer counts against those 160 chips.
5. **A stray click can keep a real answer out.** Click a chip, and click it again to take it back.
   The file's 30-chip answer is now a difference that starts on Keep mine, "No chips", so accepting
   the preview as it's offered leaves that answer out.
6. **A corrected spelling comes back as a second word.** Correct kira to kirá, and bring in a file
   that still has kira. Each of its answers is then there twice, once under each.
7. **"Never overlaps" can rest on chips that nobody saw.** Both speakers give kira up to hue 20 and
   wana from hue 26, and weren't shown hues 21 to 25. The table says "never overlaps", "For 2 of the
   2 speakers who gave both", and nothing about the gap.
8. **Three chips can prompt a suggestion to combine.** kira is rows E to G of hues 11 to 20, wana is
   those of hues 20 to 30, and only hue 20 was shown for both. The Atlas says "They cover much the
   same chips".
9. **Two notices can mislead.** The Atlas says "Nothing yet. Words are compared once two speakers have
   each given both" when they were compared, and don't overlap. And "This example is invented" stays
   above a study once all eight invented speakers are gone and only a real one is left.
10. **The preview can still show two versions that look alike.** "Ana" and "Ana " are offered as a
    difference, with nothing marked. And a chip that doesn't differ looks framed if the four beside it
    do, as with F18 alone against rows E to G of hues 17 to 19.

### What README.md calls proved

Two things there were only tested, and it now says so.

- That an incoming answer is the one for the same person and spelling. In a copy, I made bringing in
  find answers by code. The study's claims were still proved, though the test of three devices
  failed.
- That no change gives a code out again. No claim covers the codes of speakers who are brought in.

## 2027-01-09, a second review, of 41b7b93

The code is as it was for the review above, so its findings stand and aren't repeated. I drove the
built page in Chromium, by mouse and by touch, at five window sizes. A run of 450 random steps (every
tool and shape, a turned chart, Undo and Redo) matched a separate model, as did its counts of regions.
So did bringing in, on 40 random pairs of studies with random choices. I also tried double clicks,
dead keys, backups that were cut short, doubled or saved in another encoding, deleting an unreadable
study, printing, and a preview of 750 differences, which took 2 seconds.

### Bugs, worst first

**1. A double click on a dialog's button, or on a link to Record, changes a speaker's answer.**

- *Input.* Use a window of 1366 by 768, in a study of your own with three speakers.
  - On Record, choose S03, click Add word, type suki, and double-click **Save word**. Then S01 and
    S02 each give rows B and C of hues 5 to 10 for suki.
  - S01 gives rows E to G of hues 16 to 25 for kira, with a star on G24. Click Remove speaker, and
    double-click **Cancel**.
- *Right answer.* Nobody pointed at a chip, so no answer changes. S03 has no vote on suki, which has
  2 speakers and 12 core chips. After Cancel, S01 has their 30 chips and their star. A double click
  on Combine or Separate already does just what a click does.
- *What it did.* It also marked the chip that lay under the button, and saved that with no notice.
  S03 has I28 for suki, and so votes against every other chip: the Atlas says "3 speakers · 0 core ·
  13 disputed". After Cancel, S01 has lost G24 and the star.
- *Where else.* The same happened with Rename, Bring in, the Cancel of Edit spelling, Remove word and
  the preview, and a speaker's code under their map on Words. It happened with a double tap at 1280
  by 800, and for Save word and Bring in at 420 by 860. At 1920 by 1080 and 820 by 1180, those that
  I tried missed the chips.

**2. After the page's Undo, the Undo keys in a comment or a name save text that nobody typed.**

- *Input.* A comment is "like annatto". Select it all, delete it, and click Undo, which brings it
  back. Click in the comment, and press Ctrl+Z. Or type the name Ana, click Undo and Redo, click in
  the name, and press Ctrl+Z and then Ctrl+Shift+Z.
- *Right answer.* Undo and Redo only give text that the field has had, since a comment is the record
  of what a speaker said.
- *What it did.* It showed and saved "like annattolike annatto", and "AnaAnaAna".

### For the owner to decide

I saw each of these. README.md gives the rule behind the first five.

1. **A removal doesn't reach a third device.** A removes Rosa, and B still has her. Bring A's backup
   into a study that never had her, and then B's. She's offered as a new speaker, with her name and
   already ticked, and neither preview says that she was removed.
2. **An erased name or comment comes back, and can't be declined.** A speaker asks for both to be
   taken out, so I erase them. Any file that still has them fills them in again. The preview lists
   them, but has nothing to untick, so it's that or none of the file.
3. **One person can make a shared core.** Someone who was added on two devices, with no name, is
   brought in with no warning. Their two answers alone give "2 speakers · 30 core".
4. **The preview is silent where the studies disagree about words.** My kira means "red", and the
   file's means "leaf green" and is combined with quira, which I keep apart. The answers are pooled
   under "red", and the preview mentions neither difference.
5. **The Atlas draws a firm border where nobody was asked.** Nobody was shown hues 21 to 40 for kira,
   but they were for other words. kira's border is solid at hue 20, with no slashes beyond it. And
   where nobody saw those hues for any word, Add speaker removes all 160 slashes, before the new
   speaker has been asked anything.
6. **Undo can erase an answer that's out of sight.** Draw S01's wana, choose S02, and draw a loop that
   catches no chip. Undo erases S01's wana, and says nothing, and S02's chart doesn't change. The next
   stroke takes away Redo.
7. **A pinch on Record's chart draws, and doesn't zoom.** With Box or Brush it added 4 to 12 chips.
8. **A large study's printed sheets are hard to read.** Each is shrunk to one page. With 30 speakers
   and 25 words on A4, the body text is 4 to 5 points, and a speaker's sheet fills half the width.
9. **Spellings that look the same can be separate words.** "kira pashe" was accepted three times, with
   one space, two, and a no-break space. So was ka'a, with ', ’ and ʼ, which two devices may well type
   differently. A lone zero-width space makes a word with no visible name.
10. **Some maps hide what they have.** The gray B0 is #e4e4e4 on a board of #e9e9e9, so a speaker can
    hardly see it, yet it counts as shown. A star for 20 speakers is the size of one for 5, and no
    figure is given. On Each speaker's border, S09's line covers S01's where they agree. On the Atlas,
    a core in two regions has a label on only one.
