// What's ignored in text that people have typed: around a file's cells, and in names and parcels.
import text_search
import unicode

// Trims spaces of every kind, and Unicode's format characters, such as a zero-width space.
pub fn trimmed(cell: Str) -> Str {
  unicode.trim_where(cell, c => c.is_space() or unicode.category(c) is :format)
}

// Drops Unicode's format characters, such as a zero-width space.
pub fn visible(text: Str) -> Text {
  if text.is_ascii() { return text }
  Text.from_chars(text.char_list().filter(c => unicode.category(c) is not :format))
}

// Splits text at spaces and punctuation, and drops its case, accents and format characters.
pub fn plain_words(text: Str) -> List<Text> {
  folded = text_search.fold(unicode.nfkc(visible(text)))
  unicode
    .split_where(folded, c => c.is_space() or unicode.is_punctuation_or_symbol(c))
    .filter(word => not word.is_empty())
    .map(word => Text(word))
}
