import ./helpers { lexicon_of }

fn choice(text: Str) -> Letter { best_letter(lexicon_of(text).words) }

// Every word has an A, and it's still the best letter, because of where it is.
expect choice("about banks brain cobra") == 'a'

// The letters that all the words share tell her nothing, and ties go to the alphabet.
expect choice("night light might") == 'l'

// B only sets one word apart, but S sorts them into three groups.
expect choice("bight light sight sighs") == 's'
