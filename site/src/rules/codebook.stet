// The tree of codes, and the memos that are written on them.
import json { Json }
import unicode
import ./ancestry
import ./field_edits { FieldEdits }
import ./merged_tree
import ./typed_name

pub type CodeId = distinct Int

pub table Color | hue: Int {
  blue          | 250
  orange        | 55
  green         | 150
  pink          | 350
  violet        | 300
  teal          | 195
  gold          | 95
  red           | 25
}

// `origin` names the code that the memo was first written on, if that's been merged away.
pub data Memo { text: Text, origin: Text? = none }

// Siblings are listed by `rank`.
pub data Code { name: Text, parent: CodeId?, rank: Int, color: Color, memos: List<Memo> = [] }

pub type NameError = blank | taken

pub type Codebook { pub readonly codes: Map<CodeId, Code>, next_id: Int }
  claim every id, _ in @codes { Int(id) < @next_id }
  // No code is left under one that has gone.
  claim every _, code in @codes {
    if code.parent is some(parent) { @codes.has(parent) }
  }
  // No code is inside itself.
  claim ancestry.has_no_loop(@codes)

pub Codebook is Json

pub fn Codebook.new() -> Codebook { Codebook { codes: Map(), next_id: 1 } }

// The code, then its parent, and so on to the top of the tree.
pub fn Codebook.lineage(self, id: CodeId) -> List<CodeId> { ancestry.lineage(@codes, id) }

pub fn Codebook.is_within(self, id: CodeId, theme: CodeId) -> Bool {
  ancestry.is_within(@codes, id, theme)
}

pub fn Codebook.find(self, name: Str) -> CodeId? {
  wanted = typed_name.key(name)
  @codes.keys().first_where(id => typed_name.key(@codes[id].name) == wanted)
}

// The last code of a path that's already in the tree, and the names that come after it.
pub data Route { known: CodeId?, missing: List<Text> }

// Reads a path such as "Money > Rent". A code's own name may have a ">" in it too.
pub fn Codebook.route(self, path: Str) -> Route {
  parts = path.split('>').list()
  var missing = List<Text>()
  for last in reverse 0..parts.size {
    for first in 0..=last {
      if @find(parts[first..last + 1].join(">")) is some(known) { return Route { known, missing } }
    }

    name = unicode.trim(parts[last])
    is_repeated = missing.any(later => typed_name.key(later) == typed_name.key(name))
    if @name_error(name) is none and not is_repeated { missing.insert(0, name) }
  }

  Route { known: none, missing }
}

// Names are unique in the whole tree, since a margin or a table shows a code by its name alone.
pub fn Codebook.name_error(self, name: Str, renamed: CodeId? = none) -> NameError? {
  if typed_name.key(name).is_empty() { return :blank }
  if @find(name) is some(holder) and holder != renamed { :taken } else { none }
}

pub fn Codebook.add(edit self, name: Str, parent: CodeId? = none) -> CodeId {
  require if parent is some(above) { @codes.has(above) } else { true }
  claim every id, code in old @codes { @codes.get(id) == code }
  claim if succeeds { not (old @codes).has(result) and @codes.has(result) }
  claim if succeeds {
    @codes[result].name == unicode.trim(name)
      and @codes[result].parent == parent
      and every id, _ in @codes { id == result or (old @codes).has(id) }
  }

  claim if fails { identical(self, old self) }

  if @name_error(name) is some(error) { fail error }
  id = CodeId(@next_id)
  @codes[id] = Code {
    name: unicode.trim(name),
    parent,
    rank: @last_rank() + 1,
    color: @rarest_color(),
  }

  @next_id += 1
  if parent is some(above) {
    proof ancestry.passes_up(old @codes, above, it => (old @codes).has(it))
  }

  proof ancestry.makes_no_loop(old @codes, @codes, parent)
  id
}

fn Codebook.last_rank(self) -> Int { @codes.map((_, code) => code.rank).max() else 0 }

pub fn Codebook.rarest_color(self) -> Color {
  Color.all.min_by(color => @codes.count((_, code) => code.parent is none and code.color == color))
    else panic("there are colors")
}

pub fn Codebook.rename(edit self, id: CodeId, name: Str) {
  claim every it, was in old @codes {
    @codes.get(it)
      == if succeeds and it == id { Code { ..was, name: unicode.trim(name) } } else { was }
  }

  if @name_error(name, renamed: id) is some(error) { fail error }
  @codes[id].name = unicode.trim(name)
  proof ancestry.makes_no_loop(old @codes, @codes, none)
}

// The names change together, since one code may take a name that another gives up.
pub fn Codebook.edit_fields(edit self, changes: FieldEdits) {
  claim every id, was in old @codes {
    @codes.get(id) is some(now) and changes.keeps_code(id, was, now)
  }

  for id, edit code in @codes { code = changes.code(id, code) }
  proof ancestry.makes_no_loop(old @codes, @codes, none)
}

pub fn Codebook.recolor(edit self, id: CodeId, color: Color) {
  claim every it, was in old @codes {
    @codes.get(it) == if it == id { Code { ..was, color } } else { was }
  }

  @codes[id].color = color
  proof ancestry.makes_no_loop(old @codes, @codes, none)
}

spec fn differ_only_in_memos(before: Codebook, after: Codebook, id: CodeId) -> Bool {
  every it, was in before.codes {
    after.codes.get(it) is some(now)
      and now == if it == id { Code { ..was, memos: now.memos } } else { was }
  }
}

// Replaces the memo at `index`, or adds one if there's none there.
pub fn Codebook.write_memo(edit self, id: CodeId, index: Int, text: Str) {
  claim differ_only_in_memos(old self, self, id)
  claim any memo in @codes[id].memos { memo.text == text }
  claim every at, was in old @codes[id].memos { at == index or @codes[id].memos.get(at) == was }

  edit memos = @codes[id].memos
  if 0 <= index < memos.size { memos[index].text = text } else { memos.push(Memo { text }) }
  proof ancestry.makes_no_loop(old @codes, @codes, none)
}

pub fn Codebook.remove_memo(edit self, id: CodeId, index: Int) {
  claim differ_only_in_memos(old self, self, id)
  claim @codes[id].memos == old @codes[id].memos[..index] + old @codes[id].memos[index + 1..]

  @codes[id].memos.remove(index)
  proof ancestry.makes_no_loop(old @codes, @codes, none)
}

// Puts a code under `parent`, just ahead of its sibling `before` or else last. Returns false if
// that would put it inside itself.
pub fn Codebook.move(edit self, id: CodeId, parent: CodeId?, before: CodeId? = none) -> Bool {
  claim every code: CodeId { @codes.has(code) == (old @codes).has(code) }
  claim result
    == not (parent is some(above)
      and (not (old @codes).has(above) or (old self).is_within(above, id)))
  claim every it, was in old @codes {
    @codes[it] == Code {
      ..was,
      rank: @codes[it].rank,
      parent: if result and it == id { parent } else { was.parent },
    }
  }

  if parent is some(above) and (not @codes.has(above) or @is_within(above, id)) { return false }
  rank = if before is some(next) { @codes[next].rank } else { @last_rank() + 1 }
  for _, edit code in @codes {
    if code.rank >= rank { code.rank += 1 }
  }

  @codes[id].parent = parent
  @codes[id].rank = rank
  proof ancestry.makes_no_loop(old @codes, @codes, parent)
  true
}

// Removes `source`, and gives its memos and its children to `target`.
pub fn Codebook.merge(edit self, source: CodeId, target: CodeId) {
  require source != target and @codes.has(source) and @codes.has(target)
  claim every id: CodeId { @codes.has(id) == ((old @codes).has(id) and id != source) }
  claim @codes[target].memos.map(memo => memo.text)
    == (old @codes[target].memos + old @codes[source].memos).map(memo => memo.text)
  claim every id, code in @codes { id == target or code.memos == (old @codes)[id].memos }
  claim every id, code in @codes {
    code.name == (old @codes)[id].name
      and code.parent == merged_tree.parent_after(old @codes, source, target, id)
  }

  gone = copy @codes[source]

  // A target that's inside the source has to step out first, or it would end up inside itself.
  if @is_within(target, source) {
    edit heir = @codes[target]
    (heir.parent, heir.rank, heir.color) = (gone.parent, gone.rank, gone.color)
  }

  @codes[target].memos.append(gone.memos.map(memo => Memo {
    ..memo,
    origin: memo.origin else gone.name,
  }))

  if gone.parent is some(above) {
    proof ancestry.is_transitive(old @codes, above, target, source)
  }

  proof ancestry.makes_no_loop(old @codes, @codes, gone.parent)

  // Nothing above the target is the source now, so it can take the source's children.
  spec foot = if (old self).is_within(target, source) { gone.parent } else { some(target) }
  proof ancestry.passes_up(
    @codes,
    target,
    it => it == target or (foot is some(above) and ancestry.is_within(old @codes, above, it)),
  )
  @retire(source, target)
}

// Removes a code with its memos. Its children move up a level.
pub fn Codebook.remove(edit self, id: CodeId) {
  claim every code: CodeId { @codes.has(code) == ((old @codes).has(code) and code != id) }
  claim every it, code in @codes {
    was = (old @codes)[it]
    code
      == Code { ..was, parent: if was.parent == id { (old @codes)[id].parent } else { was.parent } }
  }

  @retire(id, @codes[id].parent)
}

fn Codebook.retire(edit self, gone: CodeId, heir: CodeId?) {
  require if heir is some(id) { id != gone and @codes.has(id) } else { true }
  proved require if heir is some(id) { not @is_within(id, gone) }
  claim every id: CodeId { @codes.has(id) == ((old @codes).has(id) and id != gone) }
  claim every id, code in @codes {
    was = (old @codes)[id]
    code == Code { ..was, parent: if was.parent == gone { heir } else { was.parent } }
  }

  for _, edit code in @codes {
    if code.parent == gone { code.parent = heir }
  }

  @codes.swap_remove(gone)
  proof ancestry.makes_no_loop(old @codes, @codes, heir)
}

pub fn Codebook.children(self, parent: CodeId?) -> List<CodeId> {
  @codes.keys().filter(id => @codes[id].parent == parent).sorted_by(id => @codes[id].rank)
}

// The codes under `parent`, at any depth, in the order that the tree shows them.
pub fn Codebook.outline(self, parent: CodeId? = none) -> List<CodeId> {
  var ids = List<CodeId>()
  for child in @children(parent) {
    ids.push(child)
    ids.append(@outline(parent: child))
  }

  ids
}

// A code is drawn in the color of the theme at the top of its branch.
pub fn Codebook.color(self, id: CodeId) -> Color { @codes[@lineage(id).last() else id].color }

pub fn Codebook.path(self, id: CodeId) -> Text {
  @lineage(id).reversed().map(step => @codes[step].name).join(" › ")
}
