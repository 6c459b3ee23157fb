import ./listing

fn mentions(label: Str, secret: Str) -> Bool {
  check_labels([secret], [label]) catch :found(_, _) { return true }
  false
}

test "a name is found however it's written" {
  label = each(
    "Müller Stahl",
    "Sheet from MULLER STAHL AG",
    "x-muller_stahl2",
    "Mu\u{308}ller\u{a0} Stahl",
    "Ｍüller Stahl",
  )
  expect mentions(label, "Müller Stahl")
  expect not mentions("Stahl", "Müller Stahl")
}

test "a longer number isn't a mention, and doesn't hide one" {
  expect not mentions("p12", "p1") and not mentions("217", "17")
  expect mentions("p12 and p1", "p1") and mentions("p1a", "p1")
  expect check_labels(["p1", "p12"], ["p12"]) fails :found("p12", "p12")
}

test "a name that has no loose spelling is still found" {
  expect mentions("a--b", "--") and not mentions("a b", "--")
}

test "a name is found whatever is around it" (before: Text, secret: Text, after: Text) {
  if secret.is_empty() { return }
  joins_number = (before.bytes.last()?.is_digit() == true and secret[0].is_digit())
    or (after.bytes.first()?.is_digit() == true and secret[secret.size - 1].is_digit())
  expect joins_number or mentions(before + secret + after, secret)
}

test "every kind of string is searched, for both the name and the identifier" {
  source = listing.parse("unit kg mass 1\nconfidential process s-7 kg Acme")
  secret = each("s-7", "Acme")
  line = each(
    "unit {secret} mass 1",
    "unit t {secret} 1",
    "substance {secret} kg",
    "process {secret} kg A",
    "process a kg {secret}",
  )
  expect check(source, listing.parse("unit kg mass 1\n{line}")) fails :found(_, _)
  check(source, listing.parse("unit kg mass 1\nprocess a kg A"))
}
