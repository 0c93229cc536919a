# Reviews

## 9 January 2027, at 8736c62

### One bug

**Play on from here, at dive 1, doesn't go to dive 1 if the night has an unfinished try.**

- **Input:** in one tab with nothing saved, open `?night=frost-r` and stay: 4 dives. Play on from
  dive 4. Open the logbook, choose FROST's first score, select dive 1, and press Play on from here.
- **Right answer:** FROST, 0 dives, 357 suspects, only R found, and her shadow over E, perhaps after
  the question that other dives ask. The ticket says that it must hold that "after playing on, she
  knows just what she knew before that dive, and nothing that she learned later", and that it's a
  new try with three sniffs.
- **What it did:** the logbook closed, with no question or message, on 3 dives and 50 suspects, with
  O found, E and A ruled out, and her shadow over S. A reload showed the same. Where the unfinished
  try was a sniff and a dive in FRONT, it showed FRONT, which the reviewed game never carried, and
  two sniffs. Nothing is lost, and dive 2 of the same review asks and then goes to the right place.

README.md gives this as a choice, and a test pins it, because the ticket also says that dive 1 is
the same as Try again. But Try again only meets an unfinished try when another tab has made one.
With one tab it always goes to dive 1, and the ticket's "must hold" has no exception.

### For the owner to decide

Each of these was seen, and none is counted as a bug.

1. **Another tab can undo playing on,** as README.md says. With two tabs on FROST after 3 dives,
   play on from dive 2 in one, and agree to give up the try. It shows 1 dive, and the other still
   shows 3. One sniff there puts both back at 3 dives, with two sniffs and no message.
2. **Daily puzzles repeat.** 5 June 2027 has the puzzle of 10 March (`sworn-o`), and 27 October has
   that of 13 October (`basal-l`). For someone who played the earlier date, the later one already
   shows a score, Tonight's puzzle opens on the old review with its answers, and that day's game is
   a replay. Of the 800 dates from 13 December 2026, 33 repeat an earlier one. The logbook's ticket
   said to leave every date's puzzle as it is.
3. **The player isn't told when a damaged save is dropped.** With the save's last character cut off,
   every night and kept date went. With one night's `"sniffs"` set to `"x"`, that night's intact
   first and best games went too. The old text is kept under `journal.unread`, but the page doesn't
   say so and can't bring it back. Both were damaged by hand, and no play produced such a save.
4. **A very small phone on its side can't show the word and the keys together.** At 568 by 320
   pixels, playing on leaves the keys in view and the lemmings' letters scrolled off the top. At 640
   by 320 it all fits.

### What was tried

All of it was on the built page in Chromium, and gave nothing but the above.

- About 2,100 random steps in two tabs, with 260 finished games and 530 presses of Play on from
  here, among sniffs, reloads, links and fresh starts. Counts, keys, hiding places and their
  lengths, the question, rows and replay marks were compared with a separate solver and a model of
  README.md's rules, which takes its choice for dive 1 as given.
- Double clicks, a held Enter, keys pressed during the question, and a last strike that lands while
  it's open. Playing on and Daily puzzles at eight sizes from 320 by 568 pixels, upright and not.
- Playing on across midnight at UTC+14 and UTC−8, with storage full or blocked, and with the save
  cleared or cut short under an open review. Odd and broken links.
- Perfect 16-dive games on the ten dark nights with the most words in reach. The logbook opened in
  0.6 seconds, and a review or playing on took under 0.2.

## 9 January 2027, again, at 533f9f6

**No new bug.** This review looked where the one above didn't. The code hasn't changed since then,
so that one's bug is still open.

### For the owner to decide

Each of these was seen, and none is counted as a bug.

1. **Two saves at once can lose a finished game, with no message.** This is README.md's limit, which
   the ticket lets stand. A script made the last dive of `chest-s` in one tab and a dive of
   `frost-r` in another at the same moment. Six times of six, the first tab said "You lasted 2
   dives", but the save had 1 dive and no first score. With the dives 30 ms apart, nothing was lost.
2. **Tonight's puzzle takes a dive back even if it's the night that she's falling on.** On today's
   puzzle, press Enter, and choose New night and Tonight's puzzle within her 0.7-second fall. It
   shows 0 dives. README.md gives only a reload or a change of night as doing that, and lets the
   dive count if the same night is chosen in the logbook.
3. **A reload can change a tab's night.** Make a dive on `frost-r`, open `?night=chest-s` in a second
   tab, and reload the first. It shows CHEST. FROST is still in the logbook, as it was left.
4. **Large text pushes keys off a phone's screen.** At 360 pixels wide, with the browser's font at 24
   pixels, the P key is all but out of sight, and the page scrolls sideways. It does at 320 with
   a font of 20, too. At 360 with a font of 20, the keys fit.
5. **With forced colors, as in a high-contrast theme, some marks are lost.** Found keys and the key
   under her shadow look untested, and the review's list doesn't mark the word that you hid in. The
   picture and the sentences still give those facts.

### What was tried

All of it was on the built page in Chromium, and gave nothing but the above.

- 98 random games, mostly from words with a repeated letter, against a separate solver: the exact
  sentence for 588 typed words, allowed or not, what a sniff offers, that the longest escape is
  legal and longest, and the copied result with its squares and link.
- Pressing each lemming by mouse or touch, on five sizes of screen at four pixel ratios. Double
  taps on a key, and on a night or a date that lies over the Stay button, which made no dive.
- Where typing goes after a toast, a disabled button or a dialog. The logbook by keyboard, its 13
  pages of 121 nights, and another tab's moves while it or a kept game is open.
- Today's puzzle in nine languages and ten time zones, some with other calendars, and a change of
  zone while the page is open. Going Back to a page that had missed another tab's games.
- A save made by playing the page from before the logbook (7f26a32), then opened and played on in
  this one. That page, built with today's toolchain and left open in a tab, did better than
  README.md warns: it said that it couldn't save, and the kept games and dates stayed.
- A refused clipboard, reduced motion, that tones are started when the sound is on, and memory over
  36 openings of the logbook and a review.
