// Reads the commas in a number such as 1,500.
import ./codes
import ./words { is_number }

// Commas have to be in the right places, since "412,3" may well mean 412.3.
pub fn read_whole(text: Str) -> Int? {
  number = try text.replace(",", "").to_int()
  if text.has(',') and text != number.with_commas() { none } else { number }
}

// Makes "1500 rpm" of "1,500 rpm", whose end would otherwise be a piece.
pub fn without_commas(text: Str) -> Text {
  chunks = text.split(',').list()
  var joined = ""
  for at, chunk in chunks {
    is_in_number = at > 0 and starts_with_three_digits(chunk) and ends_with_amount(chunks[at - 1])
    if at > 0 and not is_in_number { joined.push(',') }
    joined.add(chunk)
  }

  joined
}

const digits = ascii_set("0123456789")

fn starts_with_three_digits(text: Str) -> Bool { text.bytes.skip(0, digits) == 3 }

// The number in "SPN 94" or "E12" isn't an amount.
fn ends_with_amount(text: Str) -> Bool {
  last = codes.join_numbers(words.split(text)).last() else return false
  is_number(last) and last.size <= 3 and text.ends_with(last)
}
