// When two names or titles are the same, however they were typed.
import unicode

const dot_above = '\u{307}'

// Names have the same key if they only differ in case, white space, invisible characters, an
// accent's encoding, the kind of apostrophe or the dot on an i. Other accents count.
pub fn key(name: Str) -> Text {
  // These go first, since one could stand between a letter and its accent.
  visible = unicode.split_where(name, char => unicode.is_default_ignorable(char)).join("")

  var plain = "", is_on_an_i = false
  for char in unicode.nfd(unicode.name_key(visible)).chars {
    if unicode.category(char) is not :nonspacing_mark { is_on_an_i = char is 'i' | 'ı' }
    match char {
      'ı' => plain.push('i')
      '‘' | '’' | 'ʼ' => plain.push('\'')
      else => if not (is_on_an_i and char == dot_above) { plain.push_char(char) }
    }
  }

  unicode.words(plain).join(" ")
}
