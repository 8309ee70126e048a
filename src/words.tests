fn words_in(text: Str) -> List<Text> { split(text).map(span => copy text[span.start..span.end]) }

fn read_alike(first: Str, second: Str) -> Bool {
  var vocabulary = Vocabulary.new()
  vocabulary.keys_of(first) == vocabulary.keys_of(second)
}

test "text is split at spaces and punctuation" {
  expect words_in("> Don't pay $5,000.") == ["Don", "t", "pay", "5", "000"]
  expect words_in(" -- ?").is_empty()
}

test "an emoji is a word, and so is each character of a script without spaces" {
  expect words_in("ok👍") == ["ok", "👍"]
  expect words_in("不要签署, José") == ["不", "要", "签", "署", "José"]
}

test "what mail programs do to a text leaves its words the same" {
  expect read_alike("Don't sign the final offer.", "> DON’T sign\r\n> the\u{a0}ﬁnal of\u{ad}fer")
  expect read_alike("Jos\u{e9} Straße", "jose\u{301} STRASSE")
  expect not read_alike("Do sign", "Do not sign")
}

test "a Japanese voicing mark belongs to the character before it" {
  expect read_alike("ダメです", each("タ\u{3099}メて\u{3099}す", "ﾀﾞﾒです"))
  expect read_alike("パリ2", each("ハ\u{309a}リ2", "ﾊﾟﾘ2"))
  expect not read_alike("ダメ", "タメ")
  expect words_in("\u{3099} て\u{3099}a") == ["\u{3099}", "て\u{3099}", "a"]
}

test "words are in order, and never cut a character" (text: Text) {
  var end = 0
  for span in split(text) {
    expect end <= span.start < span.end and text.slice(span.start, span.end) is not none
    end = span.end
  }
}
