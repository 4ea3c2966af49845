// The workshop's own words. An empty glossary changes nothing.
import ./phrases { Phrases }
import ./synonyms { Synonyms }

pub data Glossary {
  synonyms: Synonyms = Synonyms.new(),
  phrases: Phrases = Phrases.new(),
  // The name that a part is shown by, under the `part_key` of each of its names.
  parts: Map<Text, Text> = Map(),
  // The `part_key` of each kind of work that isn't a repair.
  routine: Set<Text> = Set(),
}
