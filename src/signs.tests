import ./helpers { labels }

fn covers(recorded: Str, typed: Str) -> Bool {
  read(recorded, :symptom)[0].covers(read(typed, :symptom)[0])
}

test "signs are split at commas, semicolons and line breaks" {
  expect labels(" Loses power; won't start,smoke\r\nleak;; the ")
    == ["Loses power", "won't start", "smoke", "leak"]
}

test "a standard code needs no separator" {
  expect labels("losing power p0299 P010A") == ["losing power", "P0299", "P010A"]
  expect labels("spn102/fmi18 SPN 94, FMI 1 spn 157")
    == ["SPN 102 FMI 18", "SPN 94 FMI 1", "SPN 157"]
  expect read("smoke P0299", :symptom).map(sign => sign.kind) == [:symptom, :code]
}

test "a symptom is found whatever its words' order, case and endings" {
  expect covers("Loses power on hills", each("power loss", "keeps losing power", "low POWER"))
  expect covers("won't start", "does not start")
  expect not covers("power steering leak", "losing power")
  expect not covers("loses power", "loses power on hills")
}

test "a code is only found by its whole number" {
  expect covers("SPN 102 FMI 18", each("spn102", "SPN 102 FMI 18"))
  expect not covers("SPN 102 FMI 18", each("SPN 10", "SPN 18", "SPN 102 FMI 1"))
  expect not covers("P0299", each("P029", "P0298"))
}

test "a maker's own code is found by typing it" {
  for code in ["MID 128 PID 102 FMI 1", "EDC 03779", "A 12"] {
    [recorded] = read(code, :code) else panic("it's one code")
    expect recorded.kind is :code and recorded.covers(read(code, :symptom)[0])
  }
}

test "makers' codes with one number and different letters aren't alike" {
  expect not covers("B 12", "A 12")
}

test "words with no digit aren't a code, and can still be searched for" {
  text = each("ABS low", "no codes stored")
  expect read(text, :code) == read(text, :symptom)
}

test "typing a sign's label finds that sign" (text: Text) {
  for sign in read(text, :symptom) {
    expect read(sign.label, :symptom).map(again => again.roots) == [sign.roots]
  }
}
