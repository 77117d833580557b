// How a parcel is spelled. Two spellings are one parcel if they have the same key, which is their
// letters and numbers, in order.
// - Case, accents and format characters don't count.
// - Every Unicode decimal digit counts as its value, so "១២" is "12".
// - Spaces and punctuation only matter between two numbers. So "AB-12/3" is "ab12.3", but "12/3"
//   isn't "1/23". A raised number or a fraction is a number of its own, so "12²" isn't "122".
// - Leading zeros don't count, and nor do zeros before a letter. So "012/0/A" is "12A", and "A0B"
//   is "AB". Any other 0 counts, so "12/0" isn't "12".
import unicode
import ./spelling { plain_words, visible }

// One holding's parcels. A spelling with no letters or numbers, such as "-", is no parcel.
pub fn parcel_keys(written: [Text]) -> Set<Text> {
  Set.of(written.map(parcel => parcel_key(parcel)).filter(key => not key.is_empty()))
}

fn parcel_key(written: Str) -> Text {
  text = with_ascii_digits(visible(written))

  // Without a space, "12²" would be made plain as 122.
  spaced = runs(text, c => unicode.category(c) is :other_number).join(" ")

  var parts = List<Text>()
  for word in plain_words(spaced) {
    for part in runs(word, c => c.is_digit()) {
      // Zeros before a letter only pad it, as in "0A".
      while not part[0].is_digit() and parts.last() is some("0") { _ = parts.pop() }
      parts.push(without_leading_zeros(part))
    }
  }

  var key = ""
  for part in parts {
    if part[0].is_digit() and key.bytes.last() is some('0'..='9') { key.push('/') }
    key.add(part)
  }

  key
}

fn with_ascii_digits(text: Str) -> Text {
  if text.is_ascii() { return text }
  Text.from_chars(text.char_list().map(c => {
    if unicode.digit_value(c) is some(value) { Char('0' + u8(value)) } else { c }
  }))
}

// Cuts text wherever the test's answer changes.
fn runs(text: Str, is_of_kind: fn(Char) -> Bool) -> List<Text> {
  text.char_list().chunks_by(is_of_kind).map(run => Text.from_chars(run))
}

fn without_leading_zeros(part: Str) -> Text {
  if part.bytes.all(byte => byte == '0') { "0" } else { part[part.skip(0, "0")..] }
}
