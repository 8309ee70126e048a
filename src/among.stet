// Says which origins to look at. Thousands may have some wording in common, as the copies of a
// standard letter do, when only a few of them can give anything new.
pub type Among = all | only(SortedOrigins)

type SortedOrigins = List<Size> where it.is_sorted()

pub fn Among.of(origins: [Size]) -> Among {
  claim result is :only(sorted) and is_permutation(sorted, origins)

  :only(origins.sorted())
}

pub fn Among.has(self, origin: Size) -> Bool {
  claim result == (self is :all or (self is :only(origins) and origins.has(origin)))

  match self {
    :all => true
    :only(origins) => has_sorted(origins, origin)
  }
}

// Returns those of the origins that it has. Either may be thousands long, so this goes through the
// shorter.
pub fn Among.pick(self, origins: [Size]) -> List<Size> {
  proved require origins.is_sorted()
  claim every origin in result { origins.has(origin) }
  claim every origin in origins { result.has(origin) == @has(origin) }

  match self {
    :all => copy origins
    :only(few) if few.size < origins.size => few.filter(each => has_sorted(origins, each))
    :only(many) => origins.filter(each => has_sorted(many, each))
  }
}

pub fn has_sorted(origins: [Size], origin: Size) -> Bool {
  proved require origins.is_sorted()
  claim result == origins.has(origin)

  origins.get(origins.partition_point(other => other < origin)) == origin
}

// The origins to look at in some quoted words, and those of them whose pieces the link carries on.
pub data Scope { looked_at: Among, carried: Among = :all }
