# Under the Owl

Five lemmings carry a word under the snow, and a snowy owl dives to test one letter at a time. Her
shadow shows which letter is next. Before each dive you may change up to two letters to make another
word, as long as it agrees with everything that she has learned. Last as many dives as you can, and
then see which hiding places were open at each one, and how long each could have lasted.

    stet run --watch    # serves it at http://127.0.0.1:8080
    stet release        # writes the site to site/dist, to be served at the top of a site

It's written in Stet, whose pages are experimental. It needs Node 22.15 or later to build, and has
been tried only in Chromium.

## Playing

Type a word, or press a lemming and then a letter. The line above the keys says what she would
learn, or why the word isn't allowed. Enter lets her dive, and Escape puts the word back. **Sniff**
offers up to three words within reach, three times a night.

**New night** has a daily puzzle, random words, and a place for a word of your own. On a moonlit
night she has glimpsed one letter before her first dive. Games and scores are kept in the
browser, and **Copy result** gives a link that opens the same night.

**Play on from here**, in any review, puts you in that night just before the selected dive. The
earlier dives stand, the lemmings carry the word that they had then, and she knows nothing that she
learned later.

- It's a new try, with three sniffs, and is saved like any other. Its earlier dives count in its
  score, its review and its copied result.
- Once it's finished it's a replay, which can earn the best score or keep a date.
- A night has one try at a time. So it asks first if it would cost an unfinished try a dive or a
  sniff, even another tab's, or a dive that she's falling on in this tab.
- Dive 1 is like any other. It's **Try again** that picks up an unfinished try where it was left.

From 320 pixels wide, with the browser's font at up to 24 pixels, nothing needs scrolling sideways,
and no text is cut off or runs into other text. Large text on a phone may need scrolling down. The
title and the keys' letters grow only as far as the width lets them.

In a high-contrast theme, every button has an edge, and a mark takes a color's place. Found
keys, her hits and the word that you hid in are filled. Ruled-out keys are dashed and struck
through. The key under her shadow, the best hiding places and today's date have thick edges. A
refusal, a lost dive and an unfinished try are underlined. The picture and the gold of a kept date
stay as they are.

In such a theme, light or dark, each date's day, word and progress can be read in every state, even
under the pointer or with the focus. Only today has the thick edge, and only kept dates are gold,
with a moon. If today is kept, a line parts its edge from the gold. The edges take room, so at some
widths the dates have fewer columns than in ordinary colors.

## The logbook

**Nights** lists every night on which a dive has been made, the latest dive first. Opening a night,
sniffing or playing on neither adds nor moves it. Choosing one opens it as it was left. There are
ten to a page, since each row's longest possible game is searched for as it's shown.

- The first score is that of the first game finished there, and the best is that of the longest, or
  of the earlier one on a tie. A game that's given up counts for nothing.
- Both games are kept, and choosing a score shows its review without disturbing any try.
- The copied result of any finished game but a night's first is marked "(replay)".

**Daily puzzles** has the 28 dates that end today, by your own calendar, and opens with today's in
view.

- A date is kept if the last strike of a game of its puzzle falls on that very date, however the
  night was opened, and even in a replay.
- The streak is the run of kept dates that ends today, or yesterday if today isn't kept yet.
- Each date from 13 December 2026 to 31 December 2036 has a puzzle of its own, which is listed in
  site/src/rules/puzzles.txt. Any other date's is drawn by lot, and may repeat another's.
- Every puzzle is moonlit, with at least 60 suspects and 12 other words within reach.

Nothing that you do in any tab changes a first score, lowers an earned best or takes away a kept
date, and looking through the logbook never costs a dive or a sniff. A reload or a change of night
during her fall takes that dive back.

Nights that were saved before there was a logbook are listed last, alphabetically, until their next
dive. One that was already finished has "–" as its first score for good, and its further games are
replays. Its best is a bare number, which stands until a game matches or beats it, unless no game
could reach it.

A saved night that can't be read costs only that night, and the old text is kept aside under
`journal.unread`. A kept game that isn't legal and finished is dropped, with its score alone.

## The rules that it keeps

These are proved, for any list of words and any moves, in site/src/rules/.

The game:

- The hidden word is always in the list, and agrees with every answer that she has been given. It
  has each tested letter in just the places where she found it, even if the letter is repeated.
- A move is accepted exactly when the game isn't over, and the word is in the list, is at most two
  changes away and agrees with every answer. A refused move changes nothing, and its reason is true:
  the real number of changes, a real answer that the word breaks, a word that isn't listed, or a
  game that's over.
- She suspects exactly the listed words that fit her answers, and no word is listed twice. So her
  count is exact, and she never crosses off the real word.
- Her next letter depends on the list and her answers alone. It's the one that leaves her the fewest
  words on average, or the first in the alphabet of those that tie. She never tests a letter twice.
- She tests the letter that she had picked before you moved, and is told the truth about it. The
  count that was forecast is the one that she's left with.
- Every dive rules out at least one word, so every game ends. It ends exactly when her one suspect
  is the hidden word.
- Each dive is recorded with the word that was carried, her answer and her true count, and the
  earlier dives stay as they were.
- She only falls on a word that may be carried. It can't be edited until she strikes, and the dive
  is made with that word. No edit or sniff calls off her fall, or changes the game.

Hiding places and the review:

- The hiding places before a dive are all of the words that a move could reach, once each, and no
  others. The figure "within reach" counts all but the one that you have.
- A sniff offers the three other hiding places that would leave her the most suspects, or all of
  them if there are fewer. A try at a night has at most three sniffs, and at most one for each dive.
  None is spent while she falls, or where there's nothing to find.
- For each dive, the review has exactly the hiding places that were open then, in groups with the
  longest first. Her other suspects are out of reach.
- The length given for a place is what trying every later move would give. No game through that
  place lasts longer, and the longest escape is a legal game that lasts as long as the best place.
- The search for those lengths and that escape always ends, and can't panic unless the stack runs
  out or the list has billions of words.

Nights and saved games:

- A night begins with no dives, and she knows nothing but where its glimpsed letter is, if it has
  one. The word has that letter. Any listed word can begin a night, unless the glimpse gives it
  away, and no two nights have the same code.
- No two dates from 13 December 2026 to the end of 2036 have the same word and glimpsed letter. That
  each has a puzzle, with room to move in, is only tested, but for every one of those dates.
- A saved game that's restored has just the words and sniffs that were saved, and keeps all of the
  rules above. Saving leaves the other nights alone.
- A move is saved with just the words and sniffs of its try, unless that try has been replaced, or
  that would drop a dive or a sniff from the saved try. Then the saved try stays.
- A try that's given up is replaced, and no later dive, sniff, fresh start or playing on undoes
  that. A dive or a sniff in it saves nothing at all, so it earns no score and keeps no date. The
  save tells tries apart by their numbers, so this lasts as long as that night's save does.
- That protects a saved try only if it can be restored, here and in playing on. That every honestly
  played try can be restored is only tested.

Playing on, from any dive:

- A try that plays on has just the dives before the chosen one, the word that was carried up to it,
  and no sniffs spent. It's a legal game of its night from the first dive, and isn't over.
- She has just the answers that she had then, so her count and her shadow are as they were. She
  knows nothing of a letter that she tested in that dive or after it.
- It's saved with just those words, and will be a replay when it's finished. If saving it would cost
  an unfinished try a dive or a sniff, nothing is saved.
- Saving it changes no first game, kept date or other night, and moves no night in the saved order.
  The best score that you had earned stays the same, unless the night's save had been lost.

The logbook, where a bare best is a score from an old save that has no game to show for it:

- Each first or best score, except a bare best, is the length of a legal, finished game of that
  night, and comes with a game of that length. That it's the very game you played is only tested.
  A kept game that's legal and finished can always be restored from its words.
- No dive, sniff or fresh start that's saved changes a night's first game once a game has been
  finished there, lowers an earned best, or takes away a kept date. That holds even for a tab that
  has missed other tabs' moves, but see below for old versions of the page and two saves at once.
- The first game to be finished on a night is its first, and every later one is a replay. A game
  becomes the best exactly when it's longer than the earned best. If another tab has just saved the
  same game, it isn't counted twice. A game that's given up changes no score.
- Nights shows a bare best exactly when it's longer than every kept game and some game could reach
  it. The longest possible is exact, and no best in Nights is longer.
- A date is kept exactly when a game of its puzzle is finished on that date, in a try that hasn't
  been replaced. The streak is the whole run that ends today or yesterday, the longest streak is the
  longest run, and the calendar has the 28 dates that end today.
- A saved dive moves its night to the top of the saved order, and a sniff or a fresh start moves
  none. Picking out and sorting the nights to list is only tested.

The proofs take Stet's own library as given. Those of the review, the logbook and saving a game rest
on library claims that Stet assumes and doesn't prove. The proofs stop at the values that rules/
hands to the page. These are only tested:

- That the page saves each move, follows another tab's, and only starts a night over when asked.
  That it gives each try its number, leaves one that another tab has given up, and takes back a dive
  that she was falling on.
- That the page takes today's date at the strike, marks a replay's result, and loses no dive or
  sniff while you look through the logbook.
- That **Play on from here** takes the selected dive and shows the try that it saved, and only gives
  up an unfinished try when you agree.
- That games and scores are read back from the browser as they were saved. Generated games go
  through JSON and back.
- Reading a damaged save, the dives that a row gives as unfinished, and what a date shows.
- Reading the list of words, picking nights, and reading their codes and links. Five dates' puzzles
  are pinned.
- Which reason is given when a word breaks several rules, which of the equally long escapes is
  picked, listing its words, and what each key does to the word.
- All that the page shows and does, including the wording, the timing of a dive, and which values
  each view is given. Page tests read back the counts, the sentences, the keys and the review, and
  pixels of the tiles, the shadow's letter, the stars and the moon. They also interrupt dives, use
  two tabs, damage the saved game and try six sizes of phone.

The tests also compare the game with plain hangman, and the review's lengths with trying every game
on a small list and with figures from a separate solver on the real one. They compare the logbook
with a plain list of games while three tabs play, and play on. test/full_logbook.py times the built
page with 500 finished nights: the logbook opened in about 0.4 seconds, and a save took about 5 ms
more.

test/large_text.py measures every word, icon and control of 15 screens of the built page, at eleven
sizes and with fonts of 16, 20 and 24 pixels, in whichever typefaces the machine has. It also
measures the calendar in high contrast, with the widest daily word, at 55 widths.

test/high_contrast.py checks those screens' contrast and marks in Chromium's light and dark forced
colors. Two more scripts read the dates there, from the pixels that are drawn:
test/high_contrast_dates.py tries today and another date in every state, with and without the
pointer and the focus, and test/high_contrast_puzzles.py plays daily puzzles over three days. None
of this is proved, and no system's own high-contrast theme has been tried.

These are checked as it runs: a saved game with a word or a sniff that would be refused gives way to
a fresh one, and a kept game is played again before its score is shown. An old bare best that's
possible, the kept dates and whether a game was a replay are taken on trust.

The browser has no lock on its storage, so if two tabs save within a few milliseconds, one save may
be lost. A tab that's still running the page from before the logbook drops the kept games and dates
when it saves, and one from before tries were numbered can bring back a try that was given up, so
reload such tabs.

The rest of the drawing was only looked at. The tests check when a sound is played, but nobody has
listened to one.

    stet prove --thorough && stet test --thorough --scripts    # The page tests need Chromium.

## Where the brief was silent

- You're caught as soon as she has one word left, and the dive that does it counts in your score.
- "Best divides" means the fewest words left on average, counting each pattern of places as a
  different answer.
- Moonlit nights are an addition. She's predictable, so on a dark night most longest games end among
  the same few words. A glimpse is a true answer like any other, and isn't counted as a dive.
- The 4,345 words in site/src/rules/words.txt were written out for this game, not taken from a
  dictionary, so some real words are missing. Changing the list may change or discard a saved game,
  and changes the daily puzzles that are drawn. A test finds a listed one that it spoils.
- Tabs that have the same night open share one game. If two move at once, the first move stands. A
  review stays open while another tab tries its night again.
- Giving up a try ends it in every tab. A tab that was showing it follows to the new try, and a dive
  that she was falling on there is taken back. A tab that missed the news follows at its next move,
  which doesn't count.
- An unfinished game is picked up however its night is opened. It's only given up if you say so: by
  **This night again**, or by agreeing when **Play on from here** asks.
- If playing on costs an unfinished try nothing, that try isn't given up, and goes on from the
  chosen dive in every tab.
- If a night's save has been lost since its review was opened, playing on keeps the reviewed game as
  its best, so that the new game is still a replay.
- A try is under way from its first dive. A night whose only try was given up stays in Nights, and
  its date shows as unplayed.
- If the best game is damaged, the longest that's left is the best, which may be the latest. If the
  first is, its score is "–" for good. Neither that nor an unreadable night takes away a kept date.
- An old save's finished game becomes the kept best if it matches the bare one, and its result is
  marked as a replay only if the bare best is longer. It keeps no date, but a replay on the date
  does.
- If the night that she's falling on is chosen in the logbook, that isn't a change of night, so the
  dive counts.

## The code

In site/src/, rules/ has the game, with no vars or views. A Game is the word and the owl, an Attempt
adds its night and sniffs, and a Turn adds the word being spelled and her fall. Each keeps its rules
as claims on its type. A Journal is what's saved, and rules/logbook.stet and rules/calendar.stet
work out what the logbook shows from it. rules/schedule.stet has the daily puzzles. play.stet has
the Turn in progress, scene/ paints the canvas, and most of the other files are the views around it.
The scripts in test/ drive the built page, and screens.py there lists the screens that they check.

It uses Stet's look, icons, dialog, tabs, toasts, and data_table with its pagination for the nights.
It leaves widgets/shortcuts, since the letter keys are the game's input and not commands; combobox,
which would give away the list of words; and tooltips, since the buttons show their names wherever
there's room. The hiding places and the calendar aren't data tables, since they're groups of words
and a grid of dates, with no columns.
