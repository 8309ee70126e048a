// Finds many phrases in one pass over a text. This is how copies that nobody linked are caught.
import ./case_file { Rules }
import ./words { Span, Vocabulary, WordKey, merged, no_word }

// Whether a repeat of this run of some words is a copy of them.
pub spec fn is_telltale(run: Span, words: Span, keys: [WordKey], rules: Rules) -> Bool {
  run.is_inside(words)
    and words.end <= keys.size
    and words.size() >= rules.shortest_copy_words
    and run.size() == min(words.size(), rules.copy_words)
    and not keys[words.start..words.end].has(no_word)
}

// Whether a piece of this size is sought whole.
pub spec fn is_short_piece(words: Span, rules: Rules) -> Bool {
  rules.shortest_copy_words <= words.size() < rules.copy_words
}

// Returns how many words in a row are a copy of a passage, unless it's too short to seek.
pub fn telltale_size(word_count: Size, rules: Rules) -> Size? {
  if word_count < rules.shortest_copy_words { none } else { min(word_count, rules.copy_words) }
}

// Returns the runs of a passage's words that count as a copy of it, wherever else they're found.
pub fn telltale_phrases(passage: [WordKey], rules: Rules) -> List<[WordKey]> {
  if passage.has(no_word) { return [] }

  size = telltale_size(passage.size, rules) else return []
  List.filled_by(passage.size - size + 1, start => passage[start..start + size])
}

// Each phrase has a number, counting from 0 in the order that they were first added.
pub type PhraseBook {
  pub readonly numbers: Map<List<WordKey>, Size>,
  sizes_by_first_word: Map<WordKey, List<Size>>,
  pub readonly longest_size: Size = 0,
}
  claim every phrase, number in @numbers {
    number < @numbers.size
      and 1 <= phrase.size <= @longest_size
      and @sizes_by_first_word.get(phrase[0]) is some(sizes)
      and sizes.has(phrase.size)
  }

// A place in a text, and the number of the phrase that's there.
pub data Match { number: Size, place: Span }

pub fn PhraseBook.new() -> PhraseBook { PhraseBook { numbers: Map(), sizes_by_first_word: Map() } }

// A text with a word that the vocabulary lacks is left out, since it can't be anywhere.
pub fn PhraseBook.of(texts: [Text], vocabulary: Vocabulary) -> PhraseBook {
  claim result.is_of(texts, vocabulary)

  var book = PhraseBook.new()
  for text in texts {
    phrase = vocabulary.known_keys_of(text) else continue
    if not phrase.is_empty() { _ = book.add(phrase) }
  }

  book
}

// Whether each of its phrases is one of the texts.
pub spec fn PhraseBook.is_of(self, texts: [Text], vocabulary: Vocabulary) -> Bool {
  every phrase, _ in @numbers {
    any text in texts { vocabulary.spells(text, phrase) }
  }
}

pub fn PhraseBook.size(self) -> Size { @numbers.size }

// Returns the phrase's number.
pub fn PhraseBook.add(edit self, phrase: [WordKey]) -> Size {
  require not phrase.is_empty()
  claim @numbers.get(phrase) == result
  claim every known, number in old @numbers { @numbers.get(known) == number }

  @longest_size = max(@longest_size, phrase.size)
  @sizes_by_first_word.get_or_insert(phrase[0], []).push_unique(phrase.size)
  @numbers.get_or_insert(phrase, @numbers.size)
}

// Returns the number of the phrase that's at this place in the text, if there's one.
pub spec fn PhraseBook.number_at(self, text: [WordKey], place: Span) -> Size? {
  if place.end <= text.size { @numbers.get(text[place.start..place.end]) } else { none }
}

pub spec fn PhraseBook.are_matches(self, found: [Match], text: [WordKey], part: Span) -> Bool {
  (every each in found {
    each.place.is_inside(part) and @number_at(text, each.place) == each.number
  })
    and every place: Span {
      if place.is_inside(part) and @number_at(text, place) is not none {
        any each in found { each.place == place }
      }
    }
}

// Returns every phrase in a part of the text, even where they overlap.
pub fn PhraseBook.matches(self, text: [WordKey], part: Span) -> List<Match> {
  claim @are_matches(result, text, part)

  var found = List<Match>()
  for start in part.start..part.end {
    sizes = @sizes_by_first_word.get(text[start]) else continue
    for done, size in sizes {
      invariant every place: Span {
        if (place.start < start or (place.start == start and sizes[..done].has(place.size())))
            and place.is_inside(part)
            and @number_at(text, place) is not none {
          any each in found { each.place == place }
        }
      }

      end = start + size
      if end <= part.end and @numbers.get(text[start..end]) is some(number) {
        found.push(Match { number, place: Span { start, end } })
      }
    }
  }

  found
}

// Returns the places in a part of the text that have any of the phrases. As with a tag's words, a
// place is left out if it overlaps an earlier one of the same phrase.
pub fn PhraseBook.places_in(self, text: [WordKey], part: Span) -> List<Span> {
  claim every place in result { @number_at(text, place) is not none }

  var places = List<Span>(), last_ends = Map<Size, Size>()
  for each in @matches(text, part) {
    if each.place.start < (last_ends.get(each.number) else 0) { continue }
    last_ends[each.number] = each.place.end
    places.push(each.place)
  }

  places
}

// Returns whether those places take up all of the text. Most texts fail at their first word.
pub fn PhraseBook.fills(self, text: [WordKey]) -> Bool {
  all = Span { start: 0, end: text.size }
  text.first() is some(first)
    and @sizes_by_first_word.has(first)
    and merged(@places_in(text, all)) == [all]
}
