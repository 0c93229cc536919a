// The dialog that explains the game.
import ./sheets { Sheet }

pub view Help() {
  <Sheet title="How to play">
    <p>
      "The lemmings carry a word under the snow, and the owl dives to test one letter at a time. "
      <strong>"Keep her guessing for as many dives as you can."</strong>
    </p>
    <ol>
      <li>"Her shadow shows the letter that she'll test next."</li>
      <li>
        "You may change up to two letters to make another word. Type it, or press a lemming and "
        "then a letter."
      </li>
      <li>
        "You can't lie. A letter that she missed stays out. One that she found stays where it is, "
        "and can't be added anywhere else."
      </li>
      <li>"Each star is a word that she still suspects. When just one is left, she has you."</li>
    </ol>
    <p>
      "A miss isn't always best, since a hit can leave you more room. If you're stuck, "
      <strong>"Sniff"</strong>
      " finds a few words within reach."
    </p>
    <p>
      "To try another word at any dive of a finished game, pick that dive in its review and press "
      <strong>"Play on from here"</strong>
      ". The earlier dives stand, and the new game counts as a replay."
    </p>
    <p>
      "The "
      <strong>"Logbook"</strong>
      " lists your nights, with the first and best game of each, and the daily puzzles. Finish "
      "each puzzle on its own date to keep a streak going."
    </p>
    <p class="keys wide-only">
      <span><kbd>"Enter"</kbd>" lets her dive"</span>
      <span><kbd>"Esc"</kbd>" puts the word back"</span>
      <span><kbd>"←"</kbd>" "<kbd>"→"</kbd>" pick a lemming"</span>
    </p>
  </Sheet>
}
