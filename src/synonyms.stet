// The glossary's fault lines, each of which has the wordings of one symptom.

// `label` and `roots` are as in a Sign.
pub data Wording { label: Text, roots: List<Text> } where not roots.is_empty()

// `line` has this entry's wording too.
pub data Entry { roots: List<Text>, line: Frozen<List<Wording>> }

pub type Synonyms {
  // In the file's order.
  entries: List<Frozen<Entry>> = [],
  // Each entry's position, under one of its roots, so that a symptom needn't try them all.
  by_root: Map<Text, List<Size>> = Map(),
}

pub fn Synonyms.new() -> Synonyms { Synonyms {} }

pub fn Synonyms.has(self, roots: [Text]) -> Bool {
  @fitting(roots).any(at => @entries[at].roots == roots)
}

pub fn Synonyms.add_line(edit self, wordings: List<Wording>) {
  require every wording in wordings { not @has(wording.roots) }

  line = Frozen.of(wordings)
  for wording in wordings {
    // Many entries may share a word such as "no".
    rarest = wording.roots.min_by(root => @by_root.get(root)?.size else 0) else panic("it has one")
    @by_root.get_or_insert(rarest, []).push(@entries.size)
    @entries.push(Frozen.of(Entry { roots: wording.roots, line }))
  }
}

// Of the entries whose words are all among these, returns the one with the most, and the earliest
// on a tie.
pub fn Synonyms.entry_for(self, roots: [Text]) -> Frozen<Entry>? {
  best = try @fitting(roots).min_by(at => (-@entries[at].roots.size, at))
  @entries[best]
}

// Returns the position of each entry whose words are all among these.
fn Synonyms.fitting(self, roots: [Text]) -> List<Size> {
  var found = List<Size>()
  for root in roots {
    listed = @by_root.get(root) else continue
    for at in listed {
      if @entries[at].roots.all(own => roots.has(own)) { found.push(at) }
    }
  }

  found
}
