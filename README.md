# Under the Owl

Five lemmings carry a word under the snow, and a snowy owl dives to test one letter at a time. Her
shadow shows which letter is next. Before each dive you may change up to two letters to make another
word, as long as it agrees with everything that she has learned. Last as many dives as you can, and
then see which hiding places were open at each one, and how long each could have lasted.

    stet run --watch    # serves it at http://127.0.0.1:8080
    stet release        # writes the site to site/dist, to be served at the top of a site

It's written in Stet, whose pages are experimental. It needs Node 22.15 or later to build, and has
been tried only in Chromium.

## Playing

Type a word, or press a lemming and then a letter. The line above the keys says what she would
learn, or why the word isn't allowed. Enter lets her dive, and Escape puts the word back. **Sniff**
offers up to three words within reach, three times a night.

**New night** has a daily puzzle, random words, and a place for a word of your own. On a moonlit
night she has glimpsed one letter before her first dive. Games and best scores are kept in the
browser, and **Copy result** gives a link that opens the same night.

## The rules that it keeps

These are proved, for any list of words and any moves, in site/src/rules/:

- The hidden word is always in the list, and agrees with every answer that she has been given. It
  has each tested letter in just the places where she found it, even if the letter is repeated.
- A move is accepted exactly when the game isn't over, and the word is in the list, is at most two
  changes away and agrees with every answer. A refused move changes nothing.
- She suspects exactly the listed words that fit her answers, and no word is listed twice. So her
  count is exact, and she never crosses off the real word.
- Her next letter depends on the list and her answers alone. It's the one that leaves her the fewest
  words on average, or the first in the alphabet of those that tie.
- She tests the letter that she had picked before you moved, and is told the truth about it.
- Every dive rules out at least one word, so every game ends. When it does, her one suspect is the
  hidden word.
- The hiding places before a dive are all of the words that a move could reach, and no others. A
  sniff offers only such words.

These are only tested:

- The review: its record of each dive, how long each hiding place could have lasted, and the longest
  escape. The search is compared with trying every game on a small list, and with figures from a
  separate solver on the real one.
- Reading the list of words, picking nights, ranking a sniff's words, links and saved games. A saved
  game is restored by playing its moves again, so it goes through the proved rules.
- All that the page shows and does. Page tests read back the counts, the sentences, the keys and the
  review, and pixels of the tiles, the shadow's letter, the stars and the moon. They also interrupt
  dives, use two tabs, damage the saved game and try two sizes of phone.

The rest of the drawing was only looked at. The tests check when a sound is played, but nobody has
listened to one.

    stet prove --thorough && stet test --thorough --scripts    # The page tests need Chromium.

## Where the brief was silent

- You're caught as soon as she has one word left, and the dive that does it counts in your score.
- "Best divides" means the fewest words left on average, counting each pattern of places as a
  different answer.
- Moonlit nights are an addition. She's predictable, so on a dark night most longest games end among
  the same few words. A glimpse is a true answer like any other, and isn't counted as a dive.
- The 4,345 words in site/src/rules/words.txt were written out for this game, not taken from a
  dictionary, so some real words are missing. Changing the list changes the daily puzzles, and may
  change or discard a saved game.
- If two tabs play the same night, the later move is the one that's saved.

## The code

In site/src/, rules/ has the game, with no vars or views. play.stet has the game in progress, scene/
paints the canvas, and most of the other files are the views around it.

It uses Stet's look, icons, dialog, tabs and toasts. It leaves widgets/shortcuts, since the letter
keys are the game's input and not commands; combobox, which would give away the list of words;
tooltips, since the buttons show their names wherever there's room; and data_table, since the hiding
places are groups of words with nothing to sort or filter.
