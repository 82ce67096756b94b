fn Codebook.id(self, name: Str) -> CodeId { @find(name) else panic("there's no such code") }

fn Codebook.paths(self) -> Text { @outline().map(id => @path(id)).join(", ") }

fn small_tree() -> Codebook {
  var book = Codebook()
  money = book.add("Money")
  rent = book.add("Rent", parent: money)
  _ = book.add("Arrears", parent: rent)
  _ = book.add("Sleep")
  book
}

test "a name can't be blank or taken, however it's capitalized" {
  var book = small_tree()
  expect book.add(" \u{a0}") fails :blank
  expect book.add(" rent ") fails :taken
  expect book.rename(book.id("Sleep"), "MONEY") fails :taken
  book.rename(book.id("Sleep"), " SLEEP ")
  expect book.path(book.id("sleep")) == "SLEEP"
}

test "a code moves with its children, and never into them" {
  var book = small_tree()
  expect not book.move(book.id("Money"), book.id("Arrears"))
  expect book.move(book.id("Rent"), none, before: book.id("Money"))
  expect book.paths() == "Rent, Rent › Arrears, Money, Sleep"
}

test "a branch has the color of its top" {
  book = small_tree()
  expect book.outline().map(id => book.color(id)) == [:blue, :blue, :blue, :orange]
}

test "a merge hands over children and memos, which remember where they were written" {
  var book = small_tree()
  book.write_memo(book.id("Rent"), 0, "Ask again")
  book.write_memo(book.id("Sleep"), 0, "Ask again")
  book.merge(book.id("Rent"), book.id("Sleep"))
  expect book.paths() == "Money, Sleep, Sleep › Arrears"
  book.merge(book.id("Sleep"), book.id("Money"))
  expect book.codes[book.id("Money")].memos.filter_map(memo => memo.origin) == ["Sleep", "Rent"]
}

test "a code that's merged into its own grandchild gives up its place" {
  var book = small_tree()
  book.merge(book.id("Money"), book.id("Arrears"))
  expect book.paths() == "Arrears, Arrears › Rent, Sleep"
}

test "a removed code's children move up" {
  var book = small_tree()
  book.remove(book.id("Rent"))
  expect book.paths() == "Money, Money › Arrears, Sleep"
}

test "a saved tree that has a loop can't be read" {
  saved = json.encode(small_tree())
  with_money_under = saved.replace(`"name":"Money"`, `"name":"Money","parent":PARENT`)
  expect json.try_decode<Codebook>(with_money_under.replace("PARENT", "4")) is not none
  expect json.try_decode<Codebook>(with_money_under.replace("PARENT", each("1", "2", "3"))) is none
}

type Change = add | move | merge | remove

test "every code stays in the outline, once" (steps: List<(Change, u8, u8)>) {
  var book = small_tree()
  for number, (change, first, second) in steps {
    ids = book.codes.keys()
    if ids.is_empty() { break }
    (a, b) = (ids[Int(first) % ids.size], ids[Int(second) % ids.size])
    match change {
      :add => _ = book.add("Code {number}", parent: a)
      :move => _ = book.move(a, b)
      :merge => if a != b { book.merge(a, b) }
      :remove => book.remove(a)
    }

    expect book.outline().map(id => Int(id)).sorted() == book.codes.map((id, _) => Int(id)).sorted()
  }
}
