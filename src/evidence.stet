// What a case file says in its own right, before any copy is followed.
import ./case_file { CaseFile, Rules }
import ./coincidences { are_ruled_chance, find_coincidences }
import ./corpus { Corpus, leave_nothing_out }
import ./headers { is_counsel }
import ./passages { Passage, find_passages, have_all_advice }
import ./phrases { is_short_piece, is_telltale }
import ./precedence { is_ruled_piece }
import ./quotations { Quotation, are_links, find_quotations }
import ./rulings { check_rulings }
import ./tagging { names }
import ./wording { Wording, find_wording, is_fair }
import ./words { Span, are_among, is_marked }

pub type Evidence {
  pub readonly rules: read Rules,
  pub readonly corpus: Corpus,
  pub readonly quotations: List<Quotation>,
  pub readonly wording: List<Wording>,
  pub readonly passages: List<Passage>,
  pub readonly is_chance: List<Bool>,  // for each word, whether a coincidence ruling names it
}
  claim every quotation in @quotations { quotation.is_sound(@corpus) }
  claim every passage in @passages { passage.is_sound(@corpus) }

// Fails with a Problem if the file has a mistake in it.
pub fn Evidence.of(file: CaseFile) -> Evidence {
  claim if succeeds { identical(result.rules, file.rules) }

  // The documents are the file's, and the people on each are judged as of its date.
  claim if succeeds {
    every document in result.corpus.documents { document.is_from(file) }
  }

  claim if succeeds { leave_nothing_out(result.corpus.documents, file.messages) }
  claim if succeeds { are_links(result.quotations, file.quotes, result.corpus) }
  claim if succeeds {
    every ruling in file.rulings { is_counsel(ruling.by, ruling.date, file) }
  }

  // What's tagged or ruled as advice is in a passage, apart from what a whole document's tag or
  // ruling doesn't speak of. So is a body that counsel had, and that no reviewer has judged.
  claim if succeeds {
    is_fair(result.wording, result.corpus, result.quotations, file.rules.boilerplate)
  }

  claim if succeeds {
    every document in result.corpus.documents {
      have_all_advice(result.passages, result.corpus, result.wording, document, file.rules)
    }
  }

  claim if succeeds {
    are_ruled_chance(result.is_chance, result.corpus, file.rulings)
  }

  corpus = Corpus.of(file)
  check_rulings(file, corpus)
  quotations = find_quotations(corpus, file.quotes)
  wording = find_wording(corpus, quotations)
  passages = find_passages(corpus, wording, file.rules)
  is_chance = find_coincidences(corpus, file.rulings)
  Evidence { rules: file.rules, corpus, quotations, wording, passages, is_chance }
}

// Whether every link has carried these marks over to its copies, and back if it's between scans.
pub spec fn Evidence.carries(self, marks: [Bool]) -> Bool {
  every quotation in @quotations {
    quotation.carries(marks)
      and if quotation.is_between_scans(@corpus) { quotation.carries_back(marks) }
  }
}

// Whether the marks have the passage, and all that's to be `found` of it with no link: each copy of
// it, of a tagged piece of it, or of a piece that a link or a tag picks out of any of those.
pub spec fn Evidence.traces(self, passage: Passage, marks: [Bool]) -> Bool {
  passage.words.is_all_marked(marks) and any found: [Bool] {
    are_among(found, marks)
      and @has_picked_pieces(found)
      and every words in [passage.words] + passage.pieces { @has_copies(words, found) }
  }
}

// Whether the marks have every repeat of each short piece that's all marked where it's picked out.
pub spec fn Evidence.has_picked_pieces(self, marks: [Bool]) -> Bool {
  every words: Span {
    if @picks_out(words) and is_short_piece(words, @rules) and words.is_all_marked(marks) {
      @corpus.are_repeats_marked(words, marks, @is_chance)
    }
  }
}

// Whether a link names these words in its source, or a tag does that isn't business or personal,
// or a ruling that protects them.
pub spec fn Evidence.picks_out(self, words: Span) -> Bool {
  (any quotation in @quotations { quotation.originals.has(words) })
    or any document in @corpus.documents {
      is_ruled_piece(@corpus, document, words) or any tag in document.tags {
        tag.purpose is :legal_advice | :advice_request | :unsure
          and names(@corpus, document, tag.passage, words)
      }
    }
}

// Whether the marks have every repeat of `copy_words` of these words in a row, or of all of them.
pub spec fn Evidence.has_copies(self, words: Span, marks: [Bool]) -> Bool {
  every run: Span {
    if is_telltale(run, words, @corpus.keys, @rules) {
      @corpus.are_repeats_marked(run, marks, @is_chance)
    }
  }
}

pub spec fn Evidence.traces_all(self, marks: [Bool]) -> Bool {
  @carries(marks) and every passage in @passages { @traces(passage, marks) }
}

// Whether `exposed` has each passage that outsiders have had any of, with all its copies. Each of
// the other passages is `inside` with all its copies, where no outsider has had a word.
pub spec fn Evidence.has_every_leak(self, exposed: [Bool]) -> Bool {
  @carries(exposed) and any inside: [Bool] {
    @carries(inside)
      and @corpus.is_kept_inside(inside)
      and every passage in @passages { @traces(passage, exposed) or @traces(passage, inside) }
  }
}

// Whether the word is in a document that's ruled to have a copy of the passage's.
pub spec fn Evidence.may_confirm(self, word: Int, passage: Passage) -> Bool {
  passage.document < @corpus.documents.size and any document in @corpus.documents {
    document.title_words.start <= word < document.body_words.end
      and document.is_ruled_copy_of(@corpus.documents[passage.document].header.id)
  }
}

// Whether the word is one of the passage's, or one that a ruling may confirm as a copy of it, or
// came from either by word-for-word links alone.
pub spec fn Evidence.comes_from(self, word: Int, passage: Passage) -> Bool {
  every marks: [Bool] {
    if passage.words.is_all_marked(marks)
        and (every start in 0..@corpus.keys.size {
          not @may_confirm(start, passage) or is_marked(marks, start)
        })
        and every quotation in @quotations { not quotation.is_exact or quotation.carries(marks) } {
      is_marked(marks, word)
    }
  }
}
