import random

fn words_in(text: Str) -> List<Text> { split(text).map(span => copy text[span.start..span.end]) }

fn read_alike(first: Str, second: Str) -> Bool {
  var vocabulary = Vocabulary.new()
  vocabulary.keys_of(first) == vocabulary.keys_of(second)
}

test "text is split at spaces and punctuation" {
  expect words_in("> Don't pay $5,000.") == ["Don", "t", "pay", "5", "000"]
  expect words_in(" -- ?").is_empty()
}

test "an emoji is a word, and so is each character of a script without spaces" {
  expect words_in("ok👍") == ["ok", "👍"]
  expect words_in("不要签署, José") == ["不", "要", "签", "署", "José"]
}

test "what mail programs do to a text leaves its words the same" {
  expect read_alike("Don't sign the final offer.", "> DON’T sign\r\n> the\u{a0}ﬁnal of\u{ad}fer")
  expect read_alike("Jos\u{e9} Straße", "jose\u{301} STRASSE")
  expect not read_alike("Do sign", "Do not sign")
}

test "a Japanese voicing mark belongs to the character before it" {
  expect read_alike("ダメです", each("タ\u{3099}メて\u{3099}す", "ﾀﾞﾒです"))
  expect read_alike("パリ2", each("ハ\u{309a}リ2", "ﾊﾟﾘ2"))
  expect not read_alike("ダメ", "タメ")
  expect words_in("\u{3099} て\u{3099}a") == ["\u{3099}", "て\u{3099}", "a"]
}

// Later planes have only more Chinese, invisible characters and private ones.
fn every_character() -> List<Text> {
  List.filled_by(0x30000, code => Char.of(u32(code))).filter_map(c => c.map(known => "{known}"))
}

test "every character reads the same composed or decomposed, whatever is beside it" {
  for c in every_character() {
    for text in [c, "a{c}a", "ก{c}ก", "ก\u{e48}{c}", "\u{1000}{c}\u{1037}"] {
      if text != unicode.nfd(text) {
        expect read_alike(text, unicode.nfd(text)) and read_alike(text, unicode.nfc(text))
      }
    }
  }
}

test "every character reads the same in either case" {
  for c in every_character() {
    expect read_alike(c, unicode.upper(c)) and read_alike(c, unicode.lower(c))
  }
}

// This leaves out one that stands for several words, such as ½.
test "every character reads the same as the plain ones that it stands for" {
  // NFKC turns these signs into a mark on a space, though they're punctuation.
  signs = "´\u{1ffd}‗‾﹉﹊﹋﹌"
  expect split(signs).is_empty()
  for c in every_character() {
    plain = unicode.nfkc(c)
    if split(plain).size <= 1 and not signs.contains(c) { expect read_alike(c, plain) }
  }
}

test "Thai and Lao read the same in every normal form, wherever a line is broken" (seed: u64) {
  var rng = random.new(seed)
  first = each(0xe01, 0xe81)
  text = List
    .filled_by(200, _ => "{Char.of(u32(first + rng.below(0x5d))) else panic("it's a character")}")
    .join("")
  expect read_alike(text, each(unicode.nfc(text), unicode.nfkc(text), unicode.nfkd(text)))
  expect read_alike(unicode.nfkd(text), unicode.nfkd(text).char_list().map(c => "{c}").join("\n"))
}

test "a symbol that serves as punctuation is no word" {
  sign = each("＞", "＄", "´", "ʼ", "−", "│", "─", "●", "■", "▪", "◦")
  expect words_in("{sign} Don{sign}t") == ["Don", "t"]
}

// README.md lists these. The last two are half-width forms of → and ○.
fn is_bullet(c: Char) -> Bool {
  Int(c) is 0x25a0..=0x25ff or "•‣⁃·*-➢➤❖✓→￫￮".char_list().has(c)
}

test "a list reads the same with any bullet, whether it's spaced or drawn as an emoji" {
  for c in every_character().filter(each => is_bullet(each.char_list()[0])) {
    for mark in [c, "{c} ", "{c}\u{fe0f}\t"] {
      expect read_alike(
        "{mark}Do not sign\n{mark}Admit nothing{mark}",
        "Do not sign. Admit nothing.",
      )
    }
  }
}

test "every other arrow, shape, dingbat and emoji is a word" {
  for text in every_character() {
    c = text.char_list()[0]
    is_picture = Int(c) is 0x2190..=0x21ff | 0x2580..=0x27bf | 0x2b00..=0x2bff | 0x1f300..=0x1faff
    if is_picture and unicode.category(c).label[0] == 'S' and not is_bullet(c) {
      expect words_in("a {text} b") == ["a", text, "b"] and not read_alike("a {text} b", "a b")
    }
  }
}

test "words are in order, and never cut a character" (text: Text) {
  var end = 0
  for span in split(text) {
    expect end <= span.start < span.end and text.slice(span.start, span.end) is not none
    end = span.end
  }
}
