// Birds' names. Each is reduced in three ways, which all ignore case, spaces and punctuation.
//
//             What it's for                            "Havørn!"   "तोता"
//   key       storing a listing or a report            havørn      तत
//   spelling  telling two listed names apart           havørn      तोता
//   likeness  matching a bird to a listing or search   havorn      तत
part of species

// A name as someone typed it.
pub type Name = Text
  where it.char_count() <= 120 and it.chars.any(c => unicode.is_letter(c)),
    "must be a name of up to 120 characters"

// A name that a bird may be given now. One character can stand for many letters, and each takes
// time to match. Stored names and listings may be longer, and are still matched in full.
pub type NewName = Name
  where likeness_of(key_of(it)).chars.size <= 360, "must come to at most 360 letters and digits"

// What a listing or a report is stored under. It's a type of its own, so that neither can be looked
// up by a name as it was typed.
pub type Key = distinct Text

// Keeps only the letters and digits, in lower case, so that "Hen Harrier" and "hen-harrier" are one
// bird. Keys are saved, and a report has no name to make a new one from. So never change this, and
// change `plain_letters` to match more names.
pub fn key_of(name: Str) -> Key {
  var kept = ""
  for c in unicode.name_key(name).chars {
    if unicode.is_letter(c) or c.is_digit() { kept.push_char(c) }
  }

  Key(kept)
}

// What tells one listed name from another. Unlike a key it has the marks, which are the vowels of
// Hindi and Thai.
pub fn spelling_of(name: Str) -> Text {
  var kept = ""
  for c in unicode.name_key(name).chars {
    is_mark = unicode.category(c) is :nonspacing_mark | :spacing_mark
    if unicode.is_letter(c) or unicode.is_digit(c) or is_mark { kept.push_char(c) }
  }

  kept
}

// What a bird is matched to a listing or a search by. It errs toward matching, since it's better
// to blur a common bird than to show a rare one.
pub data Likeness { chars: List<Char> }

pub fn likeness_of(key: Key) -> Likeness {
  var kept = List<Char>()
  kept.reserve(Text(key).size)
  for c in Text(key).chars {
    // A key's ASCII letters are already in lower case.
    if c > 'z' and respellings.get(c) is some(plain) { kept.extend(plain) } else { kept.push(c) }
  }

  Likeness { chars: kept }
}

// Each letter that's compared as something else. Looking a letter up here is several times faster
// than working that out, and is worth the few seconds that it adds to a first build.
const respellings: Map<Char, List<Char>> = all_respellings()

fn all_respellings() -> Map<Char, List<Char>> {
  var found = Map<Char, List<Char>>()
  for code in 0..=0x10_ffff {
    if Char.of(u32(code)) is some(c) and unicode.is_letter(c) {
      plain = plain_letters("{c}")
      if plain != [c] { found[c] = plain }
    }
  }

  found
}

// Drops accents and apostrophes, makes a letter's wide and narrow forms the same, and spells
// out the Latin letters that Unicode doesn't take apart.
fn plain_letters(text: Str) -> List<Char> {
  var kept = List<Char>()
  for c in unicode.fold_full(unicode.nfkd(text)).chars {
    match c {
      'ı' => kept.push('i')  // Both have the capital I.
      'ł' => kept.push('l')
      'ø' => kept.push('o')
      'đ' | 'ð' => kept.push('d')
      'ħ' => kept.push('h')
      'ŧ' => kept.push('t')
      'æ' => kept.extend(['a', 'e'])
      'œ' => kept.extend(['o', 'e'])
      'þ' => kept.extend(['t', 'h'])
      '\u{2b9}'..='\u{2ff}' | 'ꞌ' => {}  // Unicode calls these apostrophes and accents letters.
      else => if unicode.is_letter(c) or c.is_digit() { kept.push(c) }
    }
  }

  kept
}
