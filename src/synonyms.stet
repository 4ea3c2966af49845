// The glossary's fault lines, each of which has the wordings of one symptom.

// As in a Sign, they're sorted and have no repeats, so their number is that of the words.
pub type Roots = List<Text>
  where not it.is_empty() and every later in 0..it.size {
    every earlier in 0..later { it[earlier] < it[later] }
  }

pub data Wording { label: Text, roots: Roots }

pub data Entry { roots: Roots, line: Frozen<List<Wording>> }
  where line.value.any(wording => wording.roots == roots)

pub type Synonyms {
  // In the file's order.
  pub readonly entries: List<Frozen<Entry>> = [],
  // Each entry's position, under one of its roots, so that a symptom needn't try them all.
  by_root: Map<Text, List<Size>> = Map(),
}
  claim is_index_of(@by_root, @entries)

  // No words are on two lines.
  claim every a in @entries {
    every b in @entries {
      if are_same_words(a.roots, b.roots) { a.line == b.line }
    }
  }

spec fn is_index_of(by_root: Map<Text, List<Size>>, entries: [Frozen<Entry>]) -> Bool {
  (every _, listed in by_root {
    every at in listed { at < entries.size }
  })
    and every at, entry in entries {
      any root in entry.roots { is_listed(by_root, root, at) }
    }
}

spec fn is_listed(by_root: Map<Text, List<Size>>, root: Text, at: Int) -> Bool {
  by_root.get(root) is some(listed) and any position in listed { position == at }
}

pub spec fn are_among(few: [Text], all: [Text]) -> Bool {
  every root in few { all.has(root) }
}

pub spec fn are_same_words(a: [Text], b: [Text]) -> Bool { are_among(a, b) and are_among(b, a) }

pub fn Synonyms.new() -> Synonyms { Synonyms {} }

pub spec fn Synonyms.has_entry(self, roots: [Text]) -> Bool {
  any entry in @entries { are_same_words(entry.roots, roots) }
}

pub fn Synonyms.has(self, roots: [Text]) -> Bool {
  claim result == @has_entry(roots)

  @fitting(roots).any(at => roots.all(root => @entries[at].roots.has(root)))
}

pub fn Synonyms.add_line(edit self, wordings: List<Wording>) {
  proved require every wording in wordings { not @has_entry(wording.roots) }
  claim @entries.size == (old @entries).size + wordings.size
  claim every at, entry in old @entries { @entries[at] == entry }
  claim every at, wording in wordings {
    @entries[(old @entries).size + at].roots == wording.roots
      and @entries[(old @entries).size + at].line.value == wordings
  }

  line = Frozen.of(wordings)
  for wording in wordings {
    // Many entries may share a word such as "no".
    rarest = wording.roots.min_by(root => @by_root.get(root)?.size else 0) else panic("it has one")
    @by_root.get_or_insert(rarest, []).push(@entries.size)
    @entries.push(Frozen.of(Entry { roots: wording.roots, line }))
  }
}

// Of the entries whose words are all among these, returns the one with the most, and the earliest
// on a tie.
pub fn Synonyms.entry_for(self, roots: [Text]) -> Frozen<Entry>? {
  claim @is_entry_for(result, roots)

  best = try @fitting(roots).min_by(at => (-@entries[at].roots.size, at))
  @entries[best]
}

pub spec fn Synonyms.is_entry_for(self, found: Frozen<Entry>?, roots: [Text]) -> Bool {
  chosen = found else return every entry in @entries { not are_among(entry.roots, roots) }
  any at, entry in @entries { entry == chosen and is_best(at, @entries, roots) }
}

// An entry that's typed is never taken for one on another line, or for one with fewer words.
pub proof fn an_entry_keeps_its_line(known: Synonyms, typed: Frozen<Entry>, found: Frozen<Entry>?) {
  require known.entries.has(typed), known.is_entry_for(found, typed.roots)
  claim found is some(chosen) and chosen.line == typed.line and are_among(typed.roots, chosen.roots)

  if found is some(chosen) { pigeonhole(chosen.roots, root => root, typed.roots) }
}

spec fn is_best(at: Int, entries: [Frozen<Entry>], roots: [Text]) -> Bool {
  best = entries.get(at) else return false
  are_among(best.roots, roots) and every position, other in entries {
    if are_among(other.roots, roots) {
      other.roots.size < best.roots.size or (other.roots.size == best.roots.size and at <= position)
    }
  }
}

// Returns the position of each entry whose words are all among these.
fn Synonyms.fitting(self, roots: [Text]) -> List<Size> {
  claim every at in result { at < @entries.size and are_among(@entries[at].roots, roots) }
  claim every at, entry in @entries {
    if are_among(entry.roots, roots) { result.has(at) }
  }

  var found = List<Size>()
  for done, root in roots {
    invariant every earlier in roots[..done] {
      every at in 0..@entries.size {
        if is_listed(@by_root, earlier, at) and are_among(@entries[at].roots, roots) {
          found.has(at)
        }
      }
    }

    listed = @by_root.get(root) else continue
    found.append(listed.filter(at => @entries[at].roots.all(own => roots.has(own))))
  }

  found
}
