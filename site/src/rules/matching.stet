// Finds a phrase in running text, comparing the two as names are compared.
import unicode
import ./passage { Span }
import ./typed_name

// A study has few different characters, and each one's key is slow to work out, so they're kept.
pub type Finder { wanted: Text, keys: Map<Text, Text> }

pub fn Finder.new(phrase: Str) -> Finder { Finder { wanted: typed_name.key(phrase), keys: Map() } }

// The matches from left to right, without overlapping. A blank phrase has none.
pub fn Finder.find_all(edit self, text: Str) -> List<Span> {
  if @wanted.is_empty() { return [] }
  (plain, sources) = @key_of(text)
  var found = List<Span>(), from = 0
  while plain.bytes[from..].find_bytes(@wanted) is some(ahead) {
    (start, end) = (from + ahead, from + ahead + @wanted.size)
    if stands_apart(plain, sources, start, end) {
      found.push(Span { start: sources[start].start, end: sources[end - 1].end })
      from = end
    } else {
      from = start + 1
    }
  }

  found
}

// The text's key, and for each of its bytes, the character that it came from, with any accents.
fn Finder.key_of(edit self, text: Str) -> (Text, List<Span>) {
  var plain = "", sources = List<Span>(), start = 0, is_after_space = false
  for character in unicode.graphemes(text) {
    source = Span { start, end: start + character.size }
    start = source.end
    key = @keys.get_or_insert_by(character, () => spaced_key(character))
    if key.is_empty() or (key == " " and is_after_space) { continue }
    plain.add(key)
    sources.grow_by(key.size, source)
    is_after_space = key == " "
  }

  (plain, sources)
}

// A name's key has no space at its ends, so a lone space would have none.
fn spaced_key(character: Str) -> Text {
  space = if first_of(character)?.is_space() == true { " " } else { "" }
  space + typed_name.key(character)
}

fn first_of(text: Str) -> Char? {
  var rest = text
  rest.next_char()
}

fn last_of(text: Str) -> Char? {
  var rest = unicode.split_suffix_where(text, it => unicode.mark_category(it) is not none).0
  rest.next_back()
}

// Whether these bytes of the key are whole characters, with no letter or digit touching them.
fn stands_apart(plain: Str, sources: [Span], start: Int, end: Int) -> Bool {
  sources.get(start - 1) != sources[start]
    and sources.get(end) != sources[end - 1]
    and not touches(last_of(plain[..start]), first_of(plain[start..]))
    and not touches(first_of(plain[end..]), last_of(plain[..end]))
}

fn touches(outside: Char?, inside: Char?) -> Bool {
  outside is some(neighbor)
    and unicode.is_word_char(neighbor)
    and not is_unspaced(neighbor)
    and not (inside is some(edge) and is_unspaced(edge))
}

// Japanese's marks for a long vowel belong to no one script.
fn is_unspaced(character: Char) -> Bool {
  character is 'ー' | 'ｰ'
    or unicode.script(character) is :han | :hiragana | :katakana | :bopomofo | :yi | :thai | :lao
      | :khmer | :myanmar | :tibetan | :tai_le | :new_tai_lue | :tai_tham | :tai_viet | :javanese
      | :balinese
}
