// Lets an example write each list as a word, with a letter for each item.

import weave { Precedence, Ruling, Source }

pub fn word(letters: [Char]) -> Text { letters.map(letter => "{letter}").join("") }

pub fn merged(lists: [Str]) -> Text {
  word(weave.merge(lists.map(list => list.char_list()), letter => letter))
}

// Lists beyond the end of `trusts` have a trust of 0.
pub fn sources_of(lists: [Str], trusts: [Int] = []) -> List<Source<Char>> {
  List.filled_by(lists.size, i => Source {
    items: lists[i].char_list(),
    trust: trusts.get(i) else 0,
  })
}

// The most trusted list comes first.
pub fn ruling(lists: [Str]) -> Ruling<Char, Char> {
  sources = List.filled_by(lists.size, i => Source { items: lists[i].char_list(), trust: -i })
  weave.merge_by_trust(sources, letter => letter)
}

// A letter's key is its lower case.
pub fn vote(lists: [Str], trusts: [Int] = []) -> Ruling<Char, Char> {
  weave.merge_by_vote(sources_of(lists, trusts), letter => letter.lower_ascii())
}

pub fn settled(lists: [Str]) -> Text { word(ruling(lists).order) }

// Writes "list 1 has a before b" as "1ab".
pub fn spelled(precedences: [Precedence<Char>]) -> Text {
  precedences.map(each => "{each.list}{each.before}{each.after}").join(" ")
}

pub fn overruled(lists: [Str]) -> Text { spelled(ruling(lists).overruled().list()) }

// Writes "list 1 has a out of place" as "1a".
pub fn displaced(outcome: Ruling<Char, Char>) -> Text {
  outcome.displaced().map(each => "{each.list}{each.key}").join(" ")
}
