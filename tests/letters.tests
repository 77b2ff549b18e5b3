// Lets an example write each list as a word, with a letter for each item.

import weave

pub fn word(letters: [Char]) -> Text { letters.map(letter => "{letter}").join("") }

pub fn merged(lists: [Str]) -> Text {
  word(weave.merge(lists.map(list => list.char_list()), letter => letter))
}
