// A case's documents, with all their words in one row. From here on, a word is known by its
// position in that row.
part blanks

import ./case_file { Attachment, CaseFile, Message, Problem, Ruling, Tag }
import ./headers { Directory, Header }
import ./matching { ends_with, find_all }
import ./phrases { PhraseBook }
import ./words { Span, Vocabulary, WordKey, is_marked, no_word, split }

// A message or an attachment. Its title is its subject or its file name.
pub data Document {
  header: Header,
  title: Str,
  body: Str,
  tags: [Tag],
  rulings: List<Ruling>,  // those whose `document` it is, in the file's order
  title_words: Span,
  body_words: Span,  // with any placeholder
  body_kind: BodyKind,
} where body_words.start < body_words.end

spec fn Document.is_message(self, message: Message) -> Bool {
  @header.id == message.id
    and @header.attached_to is none
    and @title == message.subject
    and @body == message.body
    and @tags == message.tags
}

spec fn Document.is_attachment(self, attachment: Attachment, message: Message) -> Bool {
  @header.id == attachment.id
    and @header.attached_to == message.id
    and @title == attachment.name
    and @body == attachment.text
    and @tags == attachment.tags
}

spec fn rulings_on(id: Text, rulings: [Ruling]) -> [Ruling] {
  rulings.filter(ruling => ruling.document == id)
}

// Whether this is one of the file's messages or attachments, with that message's date and people,
// and its own rulings.
pub spec fn Document.is_from(self, file: CaseFile) -> Bool {
  @rulings == rulings_on(@header.id, file.rulings) and any message in file.messages {
    @header.describes(message, file)
      and (@is_message(message)
        or any attachment in message.attachments { @is_attachment(attachment, message) })
  }
}

// Whether there's a document for each of the messages, and for each of their attachments.
pub spec fn leave_nothing_out(documents: [Document], messages: [Message]) -> Bool {
  every message in messages { has_documents(documents, message, message.attachments.size) }
}

spec fn has_documents(documents: [Document], message: Message, attachment_count: Int) -> Bool {
  (any document in documents { document.is_message(message) })
    and every at, attachment in message.attachments {
      at >= attachment_count
        or any document in documents { document.is_attachment(attachment, message) }
    }
}

pub fn Document.words(self) -> Span { Span { start: @title_words.start, end: @body_words.end } }

// Returns whether outsiders had it, and no lawyer has ruled that this ended no protection.
pub fn Document.is_disclosure(self) -> Bool {
  claim result
    == (@header.audience.has(:outsider) and every each in @rulings { each.finding != :no_waiver })

  @header.audience.has(:outsider) and not @rulings.any(ruling => ruling.finding == :no_waiver)
}

// Whether a lawyer has ruled that it has a copy of something in the document with this id.
pub spec fn Document.is_ruled_copy_of(self, source: Text) -> Bool {
  any ruling in @rulings { ruling.finding == :copy and ruling.source == source }
}

// Returns all the words of whichever has these.
pub fn Document.title_or_body(self, words: Span) -> Span {
  if words.start < @body_words.start { @title_words } else { @body_words }
}

pub spec fn Document.has_marked(self, marks: [Bool]) -> Bool {
  any word in @title_words.start..@body_words.end { is_marked(marks, word) }
}

// Whether these are some words of the title, or some of the body.
pub spec fn Document.holds(self, words: Span) -> Bool {
  words.start < words.end and (words.is_inside(@title_words) or words.is_inside(@body_words))
}

// Counts a span of this document's words from the first of them.
pub fn Document.local(self, span: Span) -> Span { span.counted_from(@title_words.start) }

pub type Corpus {
  pub readonly documents: List<Document> = [],
  pub readonly keys: List<WordKey> = [],
  positions: Map<Text, Size> = Map(),
  pub readonly vocabulary: Vocabulary,
  pub readonly boilerplate: PhraseBook,
}
  // So no two documents have the same id.
  claim every at, document in @documents { @positions.get(document.header.id) == at }
  claim every id, at in @positions { at < @documents.size and @documents[at].header.id == id }
  claim every document in @documents {
    document.title_words.end == document.body_words.start and document.body_words.end <= @keys.size
  }

  claim every later, document in @documents {
    every earlier in 0..later {
      @documents[earlier].body_words.end <= document.title_words.start
    }
  }

// The documents stay in the file's order, with each message followed by its attachments.
pub fn Corpus.of(file: CaseFile) -> Corpus {
  claim if succeeds {
    every document in result.documents { document.is_from(file) }
  }

  claim if succeeds { leave_nothing_out(result.documents, file.messages) }
  claim if succeeds {
    result.boilerplate.is_of(file.rules.boilerplate, result.vocabulary)
  }

  directory = Directory.of(file)
  rulings = by_document(file.rulings)
  sources = quoted_whole(file)
  var corpus = Corpus.listing(file.rules.boilerplate)
  spec listed = corpus
  for at, message in file.messages {
    invariant every document in corpus.documents { document.is_from(file) }
    invariant leave_nothing_out(corpus.documents, file.messages[..at])
    invariant corpus.has_words_of(listed)

    header = directory.header_of(message)
    corpus.add(header, message.subject, message.body, message.tags, rulings, sources)
    for number, attachment in message.attachments {
      invariant every document in corpus.documents { document.is_from(file) }
      invariant leave_nothing_out(corpus.documents, file.messages[..at])
      invariant has_documents(corpus.documents, message, number)
      invariant corpus.has_words_of(listed)

      attached = Header { ..header, id: attachment.id, attached_to: message.id }
      corpus.add(attached, attachment.name, attachment.text, attachment.tags, rulings, sources)
    }
  }

  corpus
}

spec fn Corpus.has_words_of(self, before: Corpus) -> Bool {
  identical(@boilerplate, before.boilerplate) and @vocabulary.has_all_of(before.vocabulary)
}

// Returns a corpus with no documents yet.
fn Corpus.listing(boilerplate: [Text]) -> Corpus {
  claim result.documents.is_empty() and result.boilerplate.is_of(boilerplate, result.vocabulary)

  var vocabulary = Vocabulary.new()
  for text in boilerplate { _ = vocabulary.keys_of(text) }
  Corpus { boilerplate: PhraseBook.of(boilerplate, vocabulary), vocabulary }
}

type RulingsById = Map<Text, List<Ruling>>

fn by_document(rulings: [Ruling]) -> RulingsById {
  claim every id: Text { (result.get(id) else []) == rulings_on(id, rulings) }

  var grouped: RulingsById = Map()
  for ruling in rulings {
    if ruling.document is some(id) { grouped.get_or_insert(id, []).push(ruling) }
  }

  grouped
}

fn Corpus.add(
  edit self,
  take header: Header,
  take title: Str,
  take body: Str,
  take tags: [Tag],
  all_rulings: RulingsById,
  quoted_sources: Set<Text>,
) {
  claim @has_words_of(old self)
  claim if succeeds {
    @documents.last() is some(added)
      and identical(@documents, old @documents + [added])
      and identical(added.header, old header)
      and added.title == old title
      and added.body == old body
      and added.tags == old tags
      and added.rulings == (all_rulings.get(added.header.id) else [])
  }

  if @positions.has(header.id) { fail Problem.repeated_document(header.id) }

  title_words = @append(@vocabulary.keys_of(title))
  body_keys = @vocabulary.keys_of(body)
  stands_for_more = header.attached_to is not none or quoted_sources.has(header.id)
  body_kind = kind_of_body(body_keys, @boilerplate, stands_for_more)
  written_words = @append(body_keys)
  if body_kind.has_placeholder { @keys.push(no_word) }
  body_words = Span { ..written_words, end: @keys.size }
  @positions[header.id] = @documents.size
  rulings: List<Ruling> = all_rulings.get(header.id) else []
  @documents.push(Document {
    header,
    title,
    body,
    tags,
    rulings,
    title_words,
    body_words,
    body_kind,
  })
}

fn Corpus.append(edit self, keys: [WordKey]) -> Span {
  start = @keys.size
  @keys.extend(keys)
  Span { start, end: @keys.size }
}

pub fn Corpus.position_of(self, id: Str) -> Size? { @positions.get(id) }

// Returns the position of the document that has this word.
pub fn Corpus.document_at(self, word: Size) -> Size {
  @documents.partition_point(document => document.body_words.end <= word)
}

pub fn Corpus.keys_in(self, span: Span) -> [WordKey] { @keys[span.start..span.end] }

// Whether no document that's a disclosure has a word that's marked.
pub spec fn Corpus.is_kept_inside(self, marks: [Bool]) -> Bool {
  every document in @documents {
    if document.has_marked(marks) { not document.is_disclosure() }
  }
}

// Whether these words are the phrase's.
pub spec fn Corpus.reads(self, words: Span, phrase: [WordKey]) -> Bool {
  words.end <= @keys.size and @keys[words.start..words.end] == phrase
}

// Whether the place has one of the texts.
pub spec fn Corpus.is_listed(self, place: Span, texts: [Text]) -> Bool {
  place.end <= @keys.size
    and any text in texts { @vocabulary.spells(text, @keys[place.start..place.end]) }
}

// Returns the places in any title or body that have one of the book's phrases.
pub fn Corpus.places_of(self, book: PhraseBook) -> List<Span> {
  claim every texts: [Text] {
    if book.is_of(texts, @vocabulary) {
      every place in result { @is_listed(place, texts) }
    }
  }

  var places = List<Span>()
  for part in @documents.flat_map(document => [document.title_words, document.body_words]) {
    places += book.places_in(@keys, part)
  }

  places
}

// Whether each place in any title or body that repeats these words is marked, unless all of that
// place is ruled to match by chance.
pub spec fn Corpus.are_repeats_marked(self, words: Span, marks: [Bool], is_chance: [Bool]) -> Bool {
  words.end <= @keys.size and every document in @documents {
    every place: Span {
      if document.holds(place) and @reads(place, @keys[words.start..words.end]) {
        place.is_all_marked(marks) or place.is_all_marked(is_chance)
      }
    }
  }
}

// Whether each place has the phrase, and wherever the document has it, that starts in one of them.
pub spec fn Corpus.are_places(self, places: [Span], document: Document, phrase: [WordKey]) -> Bool {
  are_right = every place in places { document.holds(place) and @reads(place, phrase) }
  are_all = every words: Span {
    if document.holds(words) and @reads(words, phrase) and not phrase.has(no_word) {
      any place in places { place.has(words.start) }
    }
  }

  are_right and are_all
}

// Returns each place in the document's title or body that has the words of `passage`.
pub fn Corpus.find_passage(self, document: Document, passage: Str) -> List<Span> {
  claim @are_places(result, document, @phrase_of(passage))

  @find_phrase(document, @phrase_of(passage))
}

// Returns the words to search for. There are none if the text has a word that's nowhere in the
// case.
pub fn Corpus.phrase_of(self, text: Str) -> List<WordKey> {
  @vocabulary.known_keys_of(text) else []
}

pub fn Corpus.find_phrase(self, document: Document, phrase: [WordKey]) -> List<Span> {
  claim @are_places(result, document, phrase)

  // Two placeholders needn't stand for the same thing.
  if phrase.is_empty() or phrase.has(no_word) { return [] }

  @find_in(document.title_words, phrase) + @find_in(document.body_words, phrase)
}

fn Corpus.find_in(self, part: Span, phrase: [WordKey]) -> List<Span> {
  claim every place in result { place.is_inside(part) and @reads(place, phrase) }
  claim every words: Span {
    if words.is_inside(part) and @reads(words, phrase) {
      any place in result { place.has(words.start) }
    }
  }

  keys = @keys_in(part)

  find_all(keys, phrase).map(place => place.shifted(part.start))
}
