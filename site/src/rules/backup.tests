import ./fixture { small_study }

test "a backup reads back, unless it's damaged" {
  text = write(small_study())
  expect read(text) == small_study()
  (part, damaged) = each(
    (`"title"`, `"name"`),
    (`"codes":[2]`, `"codes":[99]`),
    (`"interview":2`, `"interview":99`),
    (`"name":"Money"`, `"name":"Money","parent":2`),
  )
  expect read(text.replace(part, damaged)) is none
}

test "a backup that spells a name in two ways opens with the first" {
  text = write(small_study()).replace(`{"participant":"Bo"}`, `{"participant":"ANA"}`)
  opened = try read(text)
  expect opened.participants() == ["Ana", "Cy"]
  expect write(opened) == text.replace("ANA", "Ana")
}

test "names in a backup are one person's if only their spaces differ, but not their letters" {
  (second, people) = each(("Di  Pérez", 2), (" Di\u{a0}Pérez", 2), ("Di Perez", 3), ("Di", 3))
  text = write(small_study())
    .replace(`"participant":"Ana"`, `"participant":"Di Pérez"`)
    .replace(`"participant":"Bo"`, "\"participant\":\"{second}\"")
  expect (try read(text)).participants().size == people
}

test "a study that was saved with names that only look the same still opens, with all its work" {
  text = write(small_study())
    .replace(`"participant":"Ana"`, `"participant":"O'Neil"`)
    .replace(`"participant":"Bo"`, `"participant":"O’Neil"`)
    .replace(`"name":"Rent"`, `"name":"High costs"`)
    .replace(`"name":"Bills"`, `"name":"High  costs"`)
  expect write(try read(text)) == text.replace("O’Neil", "O'Neil")
}
