// Finds many phrases in one pass over a text. This is how copies that nobody linked are caught.
import ./case_file { Rules }
import ./words { Span, WordKey, no_word }

// Returns the runs of a passage's words that count as a copy of it, wherever else they're found.
pub fn telltale_phrases(passage: [WordKey], rules: Rules) -> List<[WordKey]> {
  if passage.size < rules.shortest_copy_words or passage.has(no_word) { return [] }

  size = min(passage.size, rules.copy_words)
  List.filled_by(passage.size - size + 1, start => passage[start..start + size])
}

// Each phrase has a number, counting from 0 in the order that they were first added.
pub type PhraseBook {
  numbers: Map<List<WordKey>, Size>,
  sizes_by_first_word: Map<WordKey, List<Size>>,
  pub readonly longest_size: Size = 0,
}

pub fn PhraseBook.new() -> PhraseBook { PhraseBook { numbers: Map(), sizes_by_first_word: Map() } }

pub fn PhraseBook.size(self) -> Size { @numbers.size }

// Returns the phrase's number.
pub fn PhraseBook.add(edit self, phrase: [WordKey]) -> Size {
  require not phrase.is_empty()

  @longest_size = max(@longest_size, phrase.size)
  @sizes_by_first_word.get_or_insert(phrase[0], []).push_unique(phrase.size)
  @numbers.get_or_insert(phrase, @numbers.size)
}

// Calls `found` with the number and the place of every phrase in the text, even where they overlap.
pub fn PhraseBook.each_match(self, text: [WordKey], found: fn(Size, Span)) {
  for start, key in text {
    for size in @sizes_by_first_word.get(key) else continue {
      end = start + size
      if end <= text.size and @numbers.get(text[start..end]) is some(number) {
        found(number, Span { start, end })
      }
    }
  }
}
