// All that's special about a blank body, which has no words, or none but listed boilerplate.
//
// A blank body may still stand for something: a scan has a page that can't be read, and a link may
// quote a message whose advice is all in its subject. So its written words, if it has any, are
// followed by a *placeholder*. That's one word with the key `no_word`, which tags and links treat
// like any other, but which matches nothing and is never sought.
//
// A tag on the whole of a blank document speaks of its title and its placeholder.
part of corpus

// A body that's only boilerplate gets a placeholder if it's an attachment's, or if a link with no
// passage starts from it. Any other is just a message with nothing but a signature.
pub table BodyKind            | is_blank: Bool | has_placeholder: Bool {
  ordinary                    | false          | false
  wordless                    | true           | true
  boilerplate_and_placeholder | true           | true
  boilerplate_alone           | true           | false
}

fn kind_of_body(body: [WordKey], boilerplate: PhraseBook, stands_for_more: Bool) -> BodyKind {
  claim if body.is_empty() { result.has_placeholder }

  if body.is_empty() { return :wordless }
  if not boilerplate.fills(body) { return :ordinary }
  if stands_for_more { :boilerplate_and_placeholder } else { :boilerplate_alone }
}

// Returns the ids of the documents that a link with no passage starts from.
fn quoted_whole(file: CaseFile) -> Set<Text> {
  Set.of(file.quotes.filter(quote => quote.passage is none).map(quote => quote.source))
}

// Returns the body's words without any placeholder.
pub fn Document.written_words(self) -> Span {
  claim result.start == @body_words.start and @body_words.end - 1 <= result.end <= @body_words.end

  Span { ..@body_words, end: @body_words.end - if @body_kind.has_placeholder { 1 } else { 0 } }
}

// The span is empty if the body has none.
pub fn Document.placeholder(self) -> Span {
  claim result.end == @body_words.end
    and result.size() == if @body_kind.has_placeholder { 1 } else { 0 }

  Span { ..@body_words, start: @written_words().end }
}

pub spec fn Document.has_body_part(self, words: Span) -> Bool {
  words.start < words.end and (words == @written_words() or words == @placeholder())
}

// Returns the written words and the placeholder, or whichever the body has. They're kept apart, as
// words that take in a placeholder can't be sought. So each is cut into its own passages, and a
// link with no passage quotes each by itself.
pub fn Document.body_parts(self) -> List<Span> {
  claim every words: Span { result.has(words) == @has_body_part(words) }

  [@written_words(), @placeholder()].filter(words => words.size() > 0)
}

// Returns the bytes of each written word. A wordless body has one span, for its placeholder, so
// that a cover takes in any punctuation that it has.
pub fn Document.split_body(self) -> List<Span> {
  spans = split(@body)
  if spans.is_empty() { [Span { start: 0, end: @body.size }] } else { spans }
}

// Returns whether it's an attachment that's blank.
pub fn Document.is_scan(self) -> Bool {
  @header.attached_to is not none and @body_kind.has_placeholder
}

// Returns whether a link that quotes the words `original` says that one scan is a copy of another.
// No search can tell that, so it's followed both ways. It has to quote the placeholder, unless
// neither scan has any written words to quote.
pub fn joins_scans(quoted: Document, original: Span, quoting: Document) -> Bool {
  are_wordless = quoted.body_kind == :wordless and quoting.body_kind == :wordless
  quoted.is_scan() and quoting.is_scan() and (original == quoted.placeholder() or are_wordless)
}
