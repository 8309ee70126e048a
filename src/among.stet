// Says which origins to look at. Thousands may have some wording in common, as the copies of a
// standard letter do, when only a few of them can give anything new.
pub type Among = all | only(Set<Size>)

pub fn Among.has(self, origin: Size) -> Bool {
  match self {
    :all => true
    :only(origins) => origins.has(origin)
  }
}

// Returns those of the origins that it has. Either may be thousands long, so this goes through the
// shorter.
pub fn Among.pick(self, origins: [Size]) -> List<Size> {
  proved require origins.is_sorted()
  claim every origin: Size { result.has(origin) == (origins.has(origin) and @has(origin)) }

  match self {
    :all => copy origins
    :only(few) if few.size < origins.size => few.keys().filter(each => has_sorted(origins, each))
    :only(many) => origins.filter(each => many.has(each))
  }
}

pub fn has_sorted(origins: [Size], origin: Size) -> Bool {
  proved require origins.is_sorted()
  claim result == origins.has(origin)

  origins.get(origins.partition_point(other => other < origin)) == origin
}

// The origins to look at in some quoted words, and those of them whose pieces the link carries on.
pub data Scope { looked_at: Among, carried: Among = :all }
