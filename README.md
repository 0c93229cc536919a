# Under the Owl

This is a word game for the browser. Five lemmings carry a five-letter word under the snow, and a
snowy owl dives to test one letter at a time. Between dives you may secretly change the word, as
long as it agrees with all that she has learned. Your score is the number of dives that you last.

    stet run --watch    # This serves the game at http://127.0.0.1:8080.
    stet release        # This writes site/dist, which has to be served at the top of a site.

It's written in Stet, whose pages are experimental, and it needs Node 22.15 or later to build.

## A short game

Open <http://127.0.0.1:8080/?night=frost-r>. The word is FROST, and the owl has already seen its R.
Type each word below, read the line above the keys, and press Enter to let her dive.

| You type | The page says |
|-|-|
| `frost` | In FROST, she misses with E and has 222 words left. |
| `frost` | In FROST, she misses with A and has 136 words left. |
| `frost` | In FROST, she finds O in place 3 and has 50 words left. |
| `cross` | In CROSS, she finds S in places 4 and 5 and has 3 words left. |
| `cross` | In CROSS, she finds C in place 1 and knows your word! |

The page then says "You lasted 5 dives" and "The longest possible was 11."

You can also press a lemming and then a letter, and Escape puts the word back. If a word isn't
allowed, the same line says why.

## The rules

A rule that's marked **(proved)** is proved of the code in site/src/rules/, for any list of words
and any moves. The others are only tested.

### The owl and the word

The owl's *suspects* are the words that she still thinks you may have. Her *shadow* shows the letter
that she'll test next, and her *answer* is the places where the word has it, if any.

- The hidden word is always in the built-in list, and agrees with every answer. A tested letter is
  in just the places where she found it, even if it's repeated. **(proved)**
- A move is accepted exactly when the game isn't over, and the word is listed, is at most two
  changes away and agrees with every answer. A refused move changes nothing, and its reason is true.
  **(proved)**
- Her suspects are exactly the listed words that fit her answers, once each. So her count is exact,
  and includes the real word. **(proved)**
- She picks her letter from the list and her answers alone. It's the one that leaves her the fewest
  words on average, where each pattern of places is a different answer. A tie goes to the first in
  the alphabet, and she never tests a letter twice. **(proved)**
- She tests the letter that she had picked before you moved, and is left with the count that was
  forecast. Each dive's word, true answer and count are recorded for good. **(proved)**
- A dive begins with her *fall* and is made at her *strike*. She only falls on an allowed word, and
  strikes that word whatever you type meanwhile. **(proved)**
- Every dive rules out a word, so every game ends. It ends exactly when her one suspect is the
  hidden word, and that last dive counts. **(proved)**

### Hiding places, sniffs and the review

A *hiding place* is a word that you may carry into the next dive. A *sniff* is a hint, and the
*review* is what the page shows once you're caught.

- Every hiding place is found, once each, and "within reach" counts all but your own. **(proved)**
- **Sniff** offers the three other hiding places that would leave her the most suspects, or all of
  them if there are fewer. A game has three sniffs, and at most one for each dive. None changes the
  game, or is spent while she falls or where there's nothing to find. **(proved)**
- For each dive, the review has exactly the hiding places that were open then, grouped by how long
  they could last, longest first. Her other suspects are out of reach. **(proved)**
- Each length is the most that any game through that place can last. The longest escape is a legal
  game that lasts as long as the best place. The search always ends, and can't panic unless the
  stack runs out or the list has billions of words. **(proved)**

### Nights and tries

A *night* is a way for a game to begin. On a *dark* night the owl knows nothing, and on a *moonlit*
one she has glimpsed a letter. Glimpses vary the game, since dark nights' longest games mostly end
among the same few words. A *code*, such as `snowy` or `frost-r`, names a night in links and saves.
A *try* is one game of a night, with its sniffs.

- **New night** offers a daily puzzle, a random night of either kind, and a word of your own. **Copy
  result** in a review gives a link to the same night.
- A night begins with no dives. She knows only where the glimpsed letter is, and the word has that
  letter. Any listed word can begin a night, unless the glimpse gives it away, and no two nights
  share a code. **(proved)**
- A night has one try at a time, and every move is saved in the browser. An unfinished try is picked
  up however its night is opened, even by **Try again**. It's only given up by **This night again**,
  or when you agree in [playing on](#playing-on).
- A finished try opens on its review from a link, a reload, the logbook or **Tonight's puzzle**. In
  any other case its night begins again.
- A reload or a change of night during her fall takes that dive back. So does **Tonight's puzzle**
  on that very night, but choosing the same night in the logbook doesn't.
- A restored try has just the words and sniffs that were saved, and keeps all of the game's rules.
  Saving one night leaves the others alone. **(proved)**

### Scores and the logbook

A night's *first game* is the first that was finished there, and each later one is a *replay*. Its
*best game* is the longest. The **Logbook** shows them under Nights.

- Only one game is ever counted as the first, and a game becomes the best exactly when it beats the
  best game so far. A try that's given up changes no score. **(proved)**
- Both games are stored. Their scores are the lengths of legal, finished games of that night, and
  such games can always be restored. The longest possible score is exact, and no best in Nights is
  longer. **(proved)**
- No move in any tab changes a first game or lowers the best game's score, within the [known
  limits](#known-limits). **(proved)**
- A saved dive moves its night to the top of the saved order, and no other move does. **(proved)**
- Nights lists every night on which a dive has been made, in that order, even if its only try was
  given up. It has ten to a page, since each row takes a search. A try shows as unfinished from its
  first dive.
- Choosing a night opens it as it was left, and choosing a score shows that game's review. Looking
  through the logbook never costs a dive or a sniff.
- The copied result of a replay is marked "(replay)".

### Daily puzzles

Each date of your own calendar has a night as its *puzzle*.

- A date is *kept* exactly when a game of its puzzle has its last strike on that date, however it
  was opened, and even in a replay. No move takes a kept date away. **(proved)**
- The logbook's calendar has the 28 dates that end today. The *streak* is the run of kept dates that
  ends today, or yesterday if today isn't kept yet, and the longest streak is the longest run.
  **(proved)**
- No two dates from 13 December 2026 to 31 December 2036 have the same puzzle. **(proved)**
- Any other date's puzzle is drawn by lot, and may repeat another's. Every puzzle is moonlit, with
  at least 60 suspects and 12 other words within reach.
- The calendar opens with today in view. A date whose only try was given up shows as unplayed.

### Playing on

**Play on from here**, in any review, starts a try just before the selected dive, even dive 1. The
earlier dives count in its score, its review and its copied result.

- The try is a legal, unfinished game with just the earlier dives, the word that you had then and
  three sniffs. Her answers, count and shadow are as they were then, and she knows nothing that she
  learned later. **(proved)**
- It's saved with just those words, and will be a replay. Saving it changes no first game, kept
  date, other night or order of nights, and no best score unless the night's save was lost. Nothing
  is saved if that would cost an unfinished try a dive or a sniff. **(proved)**
- In that case the page asks whether to give the try up, even if it's another tab's. It also asks if
  she's falling on that night in this tab. A try that loses nothing isn't given up, but goes on from
  the chosen dive in every tab.
- If the night's save was lost after the review opened, the reviewed game becomes its best.

### Several tabs

Tabs that have the same night open share one try.

- A move is saved with just the words and sniffs of its try, unless a newer try has replaced it, or
  a saved try that can be restored would lose a dive or a sniff. So the move that's saved first
  stands. A last dive that comes second is still scored, unless it's the very same game.
  **(proved)**
- A try that's given up stays so for as long as its night's save lasts. A later move in it saves
  nothing, not even a score or a date. **(proved)**
- A tab follows another's moves, even to a new try, and takes back a dive that she was falling on. A
  tab that missed the news follows at its next move, which doesn't count.
- A review stays open while another tab tries its night again.

### Old and damaged saves

An *old save*, from before the logbook, has only each night's latest try and its *bare best*, which
is a best score with no game to show for it.

- Nights shows a bare best exactly when it's longer than every stored game, and some game could
  reach it. **(proved)**
- A review names no best while the save has a bare best that no game could reach. The next finished
  game clears that.
- An old save's nights are listed last, alphabetically, until their next dive. One that was already
  finished has "–" as its first score for good, and its further games are replays.
- Its finished game becomes the best game if it matches the bare best, and is marked as a replay
  only if the bare best is longer. It keeps no date.
- A saved try with an illegal word or sniff gives way to a fresh one.
- A stored game is played again before its score is shown. If it isn't legal and finished, only that
  score is lost. The longest game that's left, which may be the latest, is then the best, and a lost
  first score is "–" for good.
- A night that can't be read costs only that night, and the old text is set aside in the browser
  under `journal.unread`. No damage to a night takes away a kept date.

### Large text and high contrast

- From 320 pixels wide, with the browser's font at up to 24 pixels, nothing needs scrolling
  sideways, and no text is cut off or runs into other text. A phone may need scrolling down. The
  title and the keys' letters grow only as far as the width lets them.
- In a high-contrast theme, every button has an edge, and a mark takes a color's place. Found keys,
  her hits and the word that you hid in are filled. Ruled-out keys are dashed and struck through.
  The key under her shadow and the best hiding places have thick edges. A refusal, a lost dive and
  an unfinished try are underlined. The picture stays as it is.
- In such a theme, light or dark, each date's day, word and progress can be read in every state,
  even under the pointer or with the focus. Only today has a thick edge, and only kept dates are
  gold, with a moon. If today is kept, a line parts its edge from the gold. The edges take room, so
  at some widths the dates have fewer columns.

## Known limits

- The page has been tried only in Chromium, and high contrast only in its emulation.
- The 4,345 words were written out for this game, so some real words are missing. Changing the list
  may change or discard a saved game, and changes the puzzles that are drawn. A test finds a listed
  puzzle that it spoils.
- If two tabs save within a few milliseconds, one save may be lost, since the browser has no lock.
- Reload a tab that runs an old version. One from before the logbook may drop the stored games and
  kept dates, and one from before tries were numbered can bring back a try that was given up.
- A reload opens the night that was last opened or played in any tab.
- A bare best that's possible, the kept dates and whether a game was a replay are taken on trust.
- The page doesn't say when it drops a damaged save, and one that isn't JSON loses everything.
- A very small phone on its side, such as 568 by 320, can't show the word and the keys together.

## How it's checked

    stet prove --thorough && stet test --thorough --scripts    # The page tests need Chromium.

The proofs take Stet's library as given, and those of the review, the logbook and saving rest on
library claims that Stet assumes. They stop at the values that rules/ hands to the page. So these
are only tested, even for a proved rule:

- The page saves each move, numbers each try, takes the date at the strike and plays on from the
  dive that you selected. It shows the right figures and sentences, and times each dive.
- An honestly played try can be restored, and what's saved is read back unchanged. A stored game is
  the very one that you played.
- The words, codes and links are read correctly, and nights are picked as they should be. Every
  listed date has a puzzle, and five dates' puzzles are pinned.
- Each key edits the word as it should. The tests also pin which reason is given if a word breaks
  several rules, and which of the equally long escapes is listed.

The tests compare the game with plain hangman, the review with trying every game on a small list and
with a separate solver's figures, and the logbook with a plain list of games while three tabs play.
Page tests play the game above, interrupt dives, use two tabs, damage saves and try six sizes of
phone. They read pixels of the tiles, the shadow, the stars and the moon, but the rest of the
drawing was only looked at. They check when a sound is played, but nobody has listened to one.

The scripts in test/ drive the built page, and share test/helpers/.

- full_logbook.py times 500 finished nights. The logbook opened in about 0.4 seconds, and a save
  took about 5 ms more.
- large_text.py measures 15 screens at eleven sizes and three fonts, in the machine's own typefaces,
  and the high-contrast calendar at 55 widths.
- high_contrast_every_screen.py checks those screens' contrast and marks.
- high_contrast_date_states.py reads the pixels of two dates in every state, and
  high_contrast_dates_as_played.py reads them as puzzles are played over three days.

## The code

The code is in site/src/, where rules/ has no vars or views. It calls a try an *attempt*, since
`try` is a keyword.

- In rules/, a Game is the word and the owl. An Attempt adds its night and sniffs, and a Turn adds
  the word being spelled and her fall.
- night.stet and schedule.stet make nights from words.txt and puzzles.txt.
- finish.stet has a finished game, and hindsight.stet reviews it by a search that's proved against
  lasting.stet.
- journal.stet has all that's saved, and salvage.stet reads a damaged save. entry.stet has one
  night's save, and its parts in entry/ restore an attempt, settle which tab wins, score games and
  allow for old saves.
- logbook.stet and calendar.stet work out what the logbook shows.
- Outside rules/, play.stet has the Turn in progress, scene/ paints the canvas, and most other files
  are views.

A file's tests and styles are beside it, and the shared styles are site/style.css and
site/large_text.css. The tests share helpers.tests, rules/helpers.tests and rules/frost_games.tests.
Playing on is tested in play_on.tests, and the three tabs' model is rules/three_tabs.tests.

The page uses Stet's look, icons, dialog, tabs, toasts, and data_table with its pagination. It
leaves widgets/shortcuts, since the letter keys are the game's input; combobox, which would give
away the list of words; and tooltips, since the buttons show their names wherever there's room. The
hiding places and the calendar aren't data tables, since they have no columns.
