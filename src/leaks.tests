import ./listing

fn is_found(label: Str, secret: Str) -> Bool {
  check_labels([secret], [label]) catch :found(_, _) { return true }
  false
}

test "a name is found however it's written" {
  label = each(
    "Müller Stahl",
    "Sheet from MULLER STAHL AG",
    "x-muller_stahl2",
    "Mu\u{308}ller\u{a0} Stahl",
    "Ｍüller Stahl",
  )
  expect is_found(label, "Müller Stahl")
  expect not is_found("Stahl", "Müller Stahl")
}

test "a character that can't be seen doesn't hide a name" {
  expect is_found("Frame from Halvorsen", "Halvorsen\u{200b}")
  expect is_found("Frame from Hal\u{200b}vorsen", "Halvorsen")
}

test "no invisible character hides a name, wherever it is in either string" {
  for code in 0..0x110000 {
    char = Char.of(u32(code)) else continue
    if not unicode.is_default_ignorable(char) { continue }
    marked = ["{char}Müller AG", "Mu{char}\u{308}ller AG", "Müller {char} AG", "Müller AG{char}"]
    for name in marked { expect loose_spelling(name) == loose_spelling("Müller AG") }
  }
}

test "a longer number isn't a mention, and doesn't hide one" {
  expect not is_found("p12", "p1") and not is_found("217", "17")
  expect is_found("p12 and p1", "p1") and is_found("p1a", "p1")
  expect check_labels(["p1", "p12"], ["p12"]) fails :found("p12", "p12")
  expect check_labels(["p1a2", "p1"], ["p1a23"]) fails :found("p1", "p1a23")
  expect check_labels(["p1a2", "a"], ["p1a23"]) fails :found("a", "p1a23")
}

test "a name that has no loose spelling is still found" {
  expect is_found("a--b", "--") and not is_found("a b", "--")
}

test "a name is found whatever is around it" (before: Text, secret: Text, after: Text) {
  if secret.is_empty() { return }
  joins_number = (before.bytes.last()?.is_digit() == true and secret[0].is_digit())
    or (after.bytes.first()?.is_digit() == true and secret[secret.size - 1].is_digit())
  expect joins_number or is_found(before + secret + after, secret)
}

// With so few letters and digits, names often overlap.
table Piece | text: Str | loose: Str {
  a         | "a"       | "a"
  capital_a | "Á"       | "a"
  b         | "b"       | "b"
  one       | "1"       | "1"
  wide_one  | "１"      | "1"
  two       | "2"       | "2"
}

type Name = List<Piece> where 1 <= it.size <= 5

fn plainly_mentions(label: Str, secret: Str) -> Bool {
  label.bytes.size >= secret.size
    and List.filled_by(label.size - secret.size + 1, at => at).any(at => {
      (before, after) = (label.bytes[..at], label.bytes[at + secret.size..])
      label.bytes[at..].starts_with(secret)
        and not (before.last()?.is_digit() == true and secret[0].is_digit())
        and not (after.first()?.is_digit() == true and secret[secret.size - 1].is_digit())
    })
}

test "the search agrees with a plain one" (secrets: [Name], first: Name, second: Name) {
  label = first + second
  expected = secrets.any(secret => {
    plainly_mentions(
      label.map(piece => piece.text).join(""),
      secret.map(piece => piece.text).join(""),
    )
      or plainly_mentions(
        label.map(piece => piece.loose).join(""),
        secret.map(piece => piece.loose).join(""),
      )
  })

  texts = secrets.map(secret => secret.map(piece => piece.text).join(""))
  var was_found = false
  check_labels(texts.map(text => text[..]), [
    label.map(piece => piece.text).join(""),
  ]) catch :found(_, _) {
    was_found = true
  }

  expect was_found == expected
}

test "every kind of string is searched, for both the name and the identifier" {
  source = listing.parse("unit kg mass 1\nconfidential process s-7 kg Acme")
  secret = each("s-7", "Acme")
  line = each(
    "unit {secret} mass 1",
    "unit t {secret} 1",
    "substance {secret} kg",
    "process {secret} kg A",
    "process a kg {secret}",
  )
  expect check(source, listing.parse("unit kg mass 1\n{line}")) fails :found(_, _)
  check(source, listing.parse("unit kg mass 1\nprocess a kg A"))
}
