fn alike(a: Str, b: Str) -> Int { likeness(Name(a), Name(b)) }

test "case, accents, punctuation, spacing and word order don't matter" {
  expect alike("José Núñez", "NUNEZ, Jose") == 100
  expect alike("Anna van der Meer", "Anna\u{a0}Vandermeer") == 100
  expect alike("Олена Коваль", "КОВАЛЬ ОЛЕНА") == 100
  expect alike("Ａｎａ Soﬁa", "Ana Sofia") == 100
  expect alike("Agro ① ㈱", "Agro 1 (株)") == 100
  expect alike("राम कुमार", "कुमार राम") == 100
}

test "punctuation doesn't matter when the words are in another order too" {
  expect alike("Anne-Marie Roux", "ROUX Annemarie") == 100
  expect alike("Sean O'Brien", "OBRIEN, Sean") == 100
  expect alike("Anna van der Meer", "Vandermeer, Anna") == 100
}

test "only a whole word, with its pieces in order, is closed up" {
  expect alike("Anne-Marie Roux", "ROUX Marieanne") < 80
  expect alike("Anne-Marie Roux", "ROUX Annemarieke") < 80
  expect alike("Anne-Marie Roux", "Annemarie Petit") == 60
}

test "a typo, an initial or a middle name costs a little" {
  expect alike("Jan Kowalski", "Jan Kowalsky") == 93
  expect alike("Jan Kowalski", "J. Kowalski") == 90
  expect alike("Jan Kowalski", "Jan Piotr Kowalski") == 80
}

test "a shared surname is only half of a name" {
  expect alike("Piotr Wojciechowski", "Ewa Wojciechowski") == 50
}

test "an initial only stands for a word that begins with it" {
  expect alike("Jan Kowalski", "P. Kowalski") == 50
  expect alike("Jan Kowalski", "Jo Kowalski") == 50
  expect alike("I. Li", "P. Li") == 50
}

test "words are only alike if at least half of their letters agree" {
  expect alike("Nada", "Nela") == 50 and alike("Ana", "Eva") == 0
}

test "a blank name is like no other, even another blank one" {
  expect alike("", "") == 0 and alike(" - ", "Jan") == 0
}

test "it doesn't matter which name comes first" (a: Text, b: Text) {
  expect alike(a, b) == alike(b, a)
}

fn plain_distance(a: [Char], b: [Char]) -> Int {
  if a.is_empty() or b.is_empty() { return a.size + b.size }
  replaced = plain_distance(a[1..], b[1..]) + if a[0] == b[0] { 0 } else { 1 }
  min(replaced, 1 + min(plain_distance(a[1..], b), plain_distance(a, b[1..])))
}

type Letter = Char where it is 'a'..='c'
type ShortWord = List<Letter> where it.size <= 6

test "the edit distance is what its definition gives" (a: ShortWord, b: ShortWord) {
  one: List<Char> = a.map(letter => letter)
  other: List<Char> = b.map(letter => letter)
  expect edit_distance(one, other) == plain_distance(one, other)
}

// One register may cut a word in pieces, and the other close it up and put it somewhere else.
data Word { pieces: Pieces, gap: Gap, is_cut_in_first: Bool, place_in_second: u8 }
type Piece = Text where it is "o" | "an" | "anne" | "van" | "der"
type Pieces = List<Piece> where 1 <= it.size <= 3
type Gap = Text where it is "" | " " | "-" | "'"

fn Word.written(self, is_cut: Bool) -> Text {
  @pieces.map(piece => Text(piece)).join(if is_cut { @gap } else { "" })
}

test "a name is the same in any order, whichever of its words are closed up" (words: List<Word>) {
  first = words.map(word => word.written(word.is_cut_in_first))
  second = words
    .sorted_by(word => word.place_in_second)
    .map(word => word.written(not word.is_cut_in_first))
  expect alike(first.join(" "), second.join(", ")) == if words.is_empty() { 0 } else { 100 }
}

// No two of the longer words are alike, but several words begin with the same letter.
table Usual | text: Str {
  j         | "J."
  l         | "L."
  josip     | "Josip"
  juric     | "Jurić"
  li        | "Li"
  mlakar    | "Mlakar"
}

type UsualName = List<Usual> where 1 <= it.size <= 3

// Writes a name, with each of the replaced words as one that's like no other.
fn spelled(name: [Usual], replaced: [Usual] = []) -> Text {
  stand_ins = ["xxx", "yyy", "zzz"]
  name.map(word => replaced.find(word).map(at => stand_ins[at]) else word.text).join(" ")
}

test "a word that's in both names counts once, as one that's like no other would" (
  a: UsualName,
  b: UsualName,
) {
  common = a.filter(word => b.has(word))
  expect alike(spelled(a), spelled(b)) == alike(spelled(a, common), spelled(b, common))
}
