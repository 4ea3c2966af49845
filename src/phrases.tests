fn phrases_of(entries: Str) -> Phrases {
  var known = Phrases {}
  for entry in entries.split(';') { expect known.add(entry) }
  known
}

fn read_as(entries: Str, text: Str) -> Text { phrases_of(entries).split(text).join("|") }

test "a phrase is one word, whatever its case, accents, spaces and hyphens" {
  written = each("power steering", "Power-Steering", "PÓWER \t- stéering", "'power\u{a0}steering'")
  expect read_as(each("power steering", "Pówer-STEERING"), "no {written}.") == "no|power steering"
}

test "a phrase isn't found in another order, with other endings, or across other punctuation" {
  text = each(
    "steering power",
    "power. steering",
    "power/steering",
    "power — steering",
    "power the steering",
    "powered steering",
    "power steering's",
    "horsepower steering",
    "powersteering",
    "driver door",
    "power",
  )
  expect phrases_of("power steering;driver's door").split(text) == words.split(text)
}

test "of two phrases that overlap, the one that starts first wins, and then the longer" {
  entries = "power steering fluid;no power;no power loss;power steering;fluid low"
  expect read_as(entries, "no power steering fluid low") == "no power|steering|fluid low"
  expect read_as(entries, "no power loss") == "no power loss"
  expect read_as(entries, "power steering fluid low") == "power steering fluid|low"
  expect read_as("a b c d;a b;c e", "a b c e") == "a b|c e"
}

test "a phrase is found with its own punctuation" {
  expect read_as("A/C compressor", each("a/c-Compressor", "A C compressor")) == "a c compressor"
}

test "apostrophes are ignored, in a phrase and in the text" {
  spellings = [
    "Driver's door", "driver’s door", "drivers door", "drivers' door", "'drivers' 'door'",
  ]
  expect read_as(each(spellings), each(spellings)) == "drivers door"
}

test "a phrase takes nothing from a standard code" {
  text = "fault SPN 84 FMI 5 speed sensor, fmi5 speed"
  expect phrases_of("fault SPN;5 speed;FMI 5;fmi5 speed").split(text) == words.split(text)
  expect read_as("5 speed", "a 5 speed box") == "a|5 speed|box"
}

test "any text has the words that it has without a glossary, apart from joining them" (text: Text) {
  expect phrases_of("power steering").split(text).join(" ") == words.split(text).join(" ")
}
