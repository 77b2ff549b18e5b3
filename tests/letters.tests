// Lets an example write each list as a word, with a letter for each item.

import weave { Ruling }
import ./calls { by_trust, sources_of }

pub fn word(letters: [Char]) -> Text { letters.map(letter => "{letter}").join("") }

pub fn lists_of(words: [Str]) -> List<List<Char>> { words.map(each => each.char_list()) }

pub fn merged(lists: [Str]) -> Text { word(weave.merge(lists_of(lists), letter => letter)) }

// The most trusted list comes first.
pub fn ruling(lists: [Str]) -> Ruling<Char, Char> {
  by_trust(sources_of(lists_of(lists), List.filled_by(lists.size, i => -i)))
}

// A letter's key is its lower case.
pub fn vote(lists: [Str], trusts: [Int] = []) -> Ruling<Char, Char> {
  weave.merge_by_vote(sources_of(lists_of(lists), trusts), letter => letter.lower_ascii())
}

pub fn settled(lists: [Str]) -> Text { word(ruling(lists).order) }
