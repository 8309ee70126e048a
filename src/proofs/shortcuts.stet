// Why no shortcut skips a short piece that's all of what a link quotes.
part of shortcuts

spec fn Situation.is_settled(self, search: Search) -> Bool {
  search.is_settled(@context, @is_chance, @quoted, Span { start: 0, end: @context.size })
}

pub spec fn Shortcuts.are_safe(self, search: Search) -> Bool {
  every situation, _ in @settled { situation.is_settled(search) }
}

pub spec fn is_whole(scope: Scope?) -> Bool { scope is some(given) and given.looked_at is :all }

proof fn situation_is_enough(search: Search, quoted: Span, context: Span, situation: Situation) {
  require quoted.is_inside(context), context.end <= search.corpus.keys.size
  require situation.context == search.corpus.keys[context.start..context.end]
  require context.end <= search.is_chance.size,
    situation.is_chance == search.is_chance[context.start..context.end]
  require situation.quoted.start == quoted.start - context.start,
    situation.quoted.end == quoted.end - context.start
  claim situation.is_settled(search)
    == search.is_settled(search.corpus.keys, search.is_chance, quoted, context)

  keys = search.corpus.keys
  is_chance = search.is_chance
  Situation { context: text, is_chance: is_named, quoted: words, .. } = situation
  all = Span { start: 0, end: text.size }
  prove every origin: Size {
    search.covers(origin, keys, is_chance, quoted, context)
        == search.covers(origin, text, is_named, words, all)
      and search.covers(origin, keys, is_chance, quoted, quoted)
        == search.covers(origin, text, is_named, words, words)
  } by {
    covers_alike(search, origin, keys, is_chance, quoted, context, text, is_named, words, all)
    covers_alike(search, origin, text, is_named, words, all, keys, is_chance, quoted, context)
    covers_alike(search, origin, keys, is_chance, quoted, quoted, text, is_named, words, words)
    covers_alike(search, origin, text, is_named, words, words, keys, is_chance, quoted, quoted)
  }
}
