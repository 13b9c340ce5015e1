import ./request

test search {
  ["toner"]                      => [2]
  ["RAIN"]                       => [12, 13, 48]
  ["rain", "okafor"]             => [12, 13]
  ["ÉLECTRIQUE", "cre\u{300}me"] => [17]
  ["polka"]                      => []
}

expect search([]).size == track_count

test "a letter that can't be split only has its case ignored" {
  for word in ["tømas", "łindqvist", "đecaf", "fıcus"] { expect search([word]) == [] }
  expect search(["espreßo"]) == [16]
}

// A track's artist and title as they're typed on a plain keyboard, without Unicode's tables.
fn plain_label(id: TrackId) -> Text {
  label = "{track(id).artist.title} {track(id).title}"
  plain = label.replace("é", "e").replace("É", "E").replace("è", "e").lower_ascii()
  if not plain.is_ascii() { panic("the catalog has a new letter to spell out here") }
  plain
}

fn plain_search(words: [Text]) -> List<TrackId> {
  var found = List<TrackId>()
  for id in 1..=track_count {
    if words.all(word => plain_label(id).contains(word)) { found.push(id) }
  }

  found
}

// A code point in the block of combining accents.
type Accent = u32 where 0x300 <= it <= 0x36f
data Keystroke { is_upper: Bool, accents: List<Accent>, is_composed: Bool }

fn Keystroke.spell(self, plain: Str) -> Text {
  var typed: Text = if @is_upper { plain.upper_ascii() } else { plain }
  for accent in @accents {
    typed.push_char(Char.of(accent) else panic("an accent is a character"))
  }

  if @is_composed { unicode.nfc(typed) } else { typed }
}

// Part of a word in the catalog, with at most one letter for each keystroke. It comes from the
// track that's wanted, unless it names another.
data Piece { other_track: TrackId?, start: u8, keystrokes: List<Keystroke> }

test "words find what their plain spellings would, whatever their case and accents" (
  wanted: TrackId,
  pieces: List<Piece>,
) {
  var plain_words = List<Text>(), typed_words = List<Text>()
  for piece in pieces {
    label = plain_label(piece.other_track else wanted)
    plain = label[Int(piece.start) % label.size..].cut(' ').0.first_bytes(piece.keystrokes.size)
    letters = List.filled_by(plain.size, i => piece.keystrokes[i].spell(plain[i..i + 1]))
    plain_words.push(plain)
    typed_words.push(letters.join(""))
    expect search(typed_words) == plain_search(plain_words)
  }
}

test "every word in the catalog can be found from a plain keyboard" {
  for id in 1..=track_count {
    for word in plain_label(id).words() { expect search([word]) == plain_search([word]) }
  }
}

test "every mark that Unicode can split from a letter is ignored, in a word or alone" {
  var marks = Set<Char>()
  for code in 0..=0x10ffff {
    if Char.of(u32(code)) is some(letter) and unicode.is_letter(letter) {
      marks.extend(unicode.nfd("{letter}").char_list().filter(part => not unicode.is_letter(part)))
    }
  }

  expect marks.has('\u{301}')
  for mark in marks {
    expect search(["ra{mark}in"]) == [12, 13, 48]
    expect search(["rain", "{mark}"]) == [12, 13, 48]
    expect search(["{mark}"]) == search([])
  }
}

// Unicode's White_Space, apart from the line feed that ends a request.
const white_space = "\t\u{b}\u{c}\r \u{85}\u{a0}\u{1680}\u{2000}\u{2001}\u{2002}\u{2003}\u{2004}"
  + "\u{2005}\u{2006}\u{2007}\u{2008}\u{2009}\u{200a}\u{2028}\u{2029}\u{202f}\u{205f}\u{3000}"

test "any track's words can be pasted in any order, with any spaces and apostrophes" {
  apostrophe = each("'", "‘", "’")
  for id in 1..=track_count {
    words = plain_label(id).words().map(word => Text(word)).reversed()
    for space in white_space.chars {
      for gap in ["{space}", "{space} {space}"] {
        pasted = "{gap}{words.join(gap)}{gap}".replace("'", apostrophe)
        expect request.parse("search {pasted}") is some(:search(sought))
          and search(sought) == plain_search(words)
      }
    }
  }
}
