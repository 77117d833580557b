// How alike two holders' names are, allowing for case, accents, word order, initials and typos.
import ./spelling { plain_words }

pub type Percent = Int where 0 <= it <= 100

// An initial fits many names, so it's worth less than the word in full.
const initial_likeness = 80

pub type Name { words: List<List<Char>>, unspaced: Text }

pub fn Name.new(written: Str) -> Name {
  words = plain_words(written)
  Name { words: words.map(word => word.char_list()), unspaced: words.join("") }
}

// Pairs each word of either name with the closest word of the other, and takes the average. Every
// word weighs the same, so that a long surname can't make two relatives look like one person.
pub fn likeness(a: Name, b: Name) -> Percent {
  if a.words.is_empty() or b.words.is_empty() { return 0 }
  if a.unspaced == b.unspaced { return 100 }

  var best_in_a = List.filled(a.words.size, 0), best_in_b = List.filled(b.words.size, 0)
  for i, one in a.words {
    for j, other in b.words {
      // A word that both names have is accounted for. The M of "M. Marić" and "M. Mlakar" stands
      // for neither surname.
      has_one_initial = (one.size == 1) != (other.size == 1)
      if has_one_initial and (b.words.has(one) or a.words.has(other)) { continue }

      percent = word_likeness(one, other)
      best_in_a[i] = max(best_in_a[i], percent)
      best_in_b[j] = max(best_in_b[j], percent)
    }
  }

  match_closed_up(a, b, edit best_in_a, edit best_in_b)
  match_closed_up(b, a, edit best_in_b, edit best_in_a)
  (best_in_a.sum() + best_in_b.sum()) / (a.words.size + b.words.size)
}

// Gives full marks where one name's "Annemarie" is the other's "Anne-Marie".
fn match_closed_up(closed: Name, cut: Name, edit best_in_closed: [Int], edit best_in_cut: [Int]) {
  for i, word in closed.words {
    for start in 0..cut.words.size {
      count = pieces_spelling(word, cut.words[start..]) else continue
      best_in_closed[i] = 100
      for j in start..start + count { best_in_cut[j] = 100 }
    }
  }
}

// Returns how many of the first pieces spell the word, if they do.
fn pieces_spelling(word: [Char], pieces: [List<Char>]) -> Size? {
  var spelled = 0
  for at, piece in pieces {
    if not word[spelled..].starts_with(piece) { return none }
    spelled += piece.size
    if spelled == word.size { return at + 1 }
  }

  none
}

fn word_likeness(a: [Char], b: [Char]) -> Percent {
  if a == b { return 100 }
  if min(a.size, b.size) == 1 and a[0] == b[0] { return initial_likeness }

  longer = max(a.size, b.size)
  percent = 100 * (longer - edit_distance(a, b)) / longer

  // Unrelated words have a few letters in common by chance.
  if percent < 50 { 0 } else { percent }
}

// The fewest characters to insert, delete or replace to turn one word into the other.
fn edit_distance(a: [Char], b: [Char]) -> Int {
  var row = List.filled_by(b.size + 1, j => j)
  for i, one in a {
    var diagonal = replace(edit row[0], i + 1)
    for j, other in b {
      replaced = diagonal + if one == other { 0 } else { 1 }
      diagonal = row[j + 1]
      row[j + 1] = min(replaced, min(row[j], diagonal) + 1)
    }
  }

  row[b.size]
}
