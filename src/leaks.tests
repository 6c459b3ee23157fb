import random { Rng }
import unicode
import ./listing

fn is_found(label: Str, secret: Str) -> Bool {
  check_labels([secret], [label]) catch :found(_, _) { return true }
  false
}

test "a name is found however it's written" {
  label = each(
    "Müller Stahl",
    "Sheet from MULLER STAHL AG",
    "x-muller_stahl2",
    "Mu\u{308}ller\u{a0} Stahl",
    "Ｍüller Stahl",
  )
  expect is_found(label, "Müller Stahl")
  expect not is_found("Stahl", "Müller Stahl")
}

test "a character that can't be seen doesn't hide a name" {
  expect is_found("Frame from Halvorsen", "Halvorsen\u{200b}")
  expect is_found("Frame from Hal\u{200b}vorsen", "Halvorsen")
}

test "no invisible character hides a name, wherever it is in either string" {
  for code in 0..0x110000 {
    char = Char.of(u32(code)) else continue
    if not unicode.is_default_ignorable(char) { continue }
    marked = ["{char}Müller AG", "Mu{char}\u{308}ller AG", "Müller {char} AG", "Müller AG{char}"]
    for name in marked { expect loose_spelling(name) == loose_spelling("Müller AG") }
  }
}

test "words that are run together count inside one word, or as whole words" {
  expect is_found("MyAcmeSteelFrame", "Acme Steel") and is_found("an Ac me-Ste.el", "Acme Steel")
  expect not is_found("Al coating", "Alcoa") and not is_found("Bikes 1", "s1")
  expect not is_found("Acme", "Acme Steel") and not is_found("Acme Steels", "AcmeSteel")
  expect is_found("РусСталь", "Рус Сталь") and is_found("山田・製鋼", "山田製鋼")
  expect is_found("नयाटाटास्टीलफ्रेम", "टाटा स्टील") and not is_found("टूटी स्टूल", "टाटा स्टील")
}

test "running words together neither joins two numbers nor splits one" {
  expect is_found("sup1.2", "sup-1-2") and is_found("sup1.2", "sup-1")
  expect not is_found("sup12", "sup-1-2") and not is_found("sup-1-2", "sup12")
  expect not is_found("sup1012", "sup-101") and not is_found("sup௧௨", "sup-௧")
  expect not is_found("sup௧௨", "sup-௧-௨") and is_found("sup௧.௨", "sup-௧-௨")
}

test "a trademark sign isn't part of a name's words" {
  sign = each("®", "™", "℠")
  expect is_found("Acme Steel frame", "Acme Steel{sign}")
  expect is_found("Acme{sign} Steel{sign}", "AcmeSteel")
}

test "a name with no letter or digit has no words to find" {
  expect not is_found("a + b", "***") and not is_found("+++", "***") and not is_found("कि", "*ि")
  expect is_found("a *** b", "***")
}

test "a longer number isn't a mention, and doesn't hide one" {
  expect not is_found("p12", "p1") and not is_found("217", "17")
  expect is_found("p12 and p1", "p1") and is_found("p1a", "p1")
  expect check_labels(["p1", "p12"], ["p12"]) fails :found("p12", "p12")
  expect check_labels(["p1a2", "p1"], ["p1a23"]) fails :found("p1", "p1a23")
  expect check_labels(["p1a2", "a"], ["p1a23"]) fails :found("a", "p1a23")
}

test "a name that has no loose spelling is still found" {
  expect is_found("a--b", "--") and not is_found("a b", "--")
}

test "a name is found whatever is around it" (before: Text, secret: Text, after: Text) {
  if secret.is_empty() { return }
  joins_number = (before.bytes.last()?.is_digit() == true and secret[0].is_digit())
    or (after.bytes.first()?.is_digit() == true and secret[secret.size - 1].is_digit())
  expect joins_number or is_found(before + secret + after, secret)
}

// With so few letters and digits, names often overlap.
table Piece | text: Str | loose: Str {
  a         | "a"       | "a"
  capital_a | "Á"       | "a"
  b         | "b"       | "b"
  one       | "1"       | "1"
  wide_one  | "１"      | "1"
  two       | "2"       | "2"
}

type Name = List<Piece> where 1 <= it.size <= 5

fn plainly_mentions(label: Str, secret: Str) -> Bool {
  label.bytes.size >= secret.size
    and List.filled_by(label.size - secret.size + 1, at => at).any(at => {
      (before, after) = (label.bytes[..at], label.bytes[at + secret.size..])
      label.bytes[at..].starts_with(secret)
        and not (before.last()?.is_digit() == true and secret[0].is_digit())
        and not (after.first()?.is_digit() == true and secret[secret.size - 1].is_digit())
    })
}

test "the search agrees with a plain one" (secrets: [Name], first: Name, second: Name) {
  label = first + second
  expected = secrets.any(secret => {
    plainly_mentions(
      label.map(piece => piece.text).join(""),
      secret.map(piece => piece.text).join(""),
    )
      or plainly_mentions(
        label.map(piece => piece.loose).join(""),
        secret.map(piece => piece.loose).join(""),
      )
  })

  texts = secrets.map(secret => secret.map(piece => piece.text).join(""))
  var was_found = false
  check_labels(texts.map(text => text[..]), [
    label.map(piece => piece.text).join(""),
  ]) catch :found(_, _) {
    was_found = true
  }

  expect was_found == expected
}

test "no space, punctuation or symbol hides a name, in either string" {
  for code in 0..0x110000 {
    char = Char.of(u32(code)) else continue
    if not char.is_space() and not unicode.is_punctuation_or_symbol(char) { continue }

    // Some symbols, such as Ⓐ, are just another way to write letters.
    if loose_spelling("{char}").chars.any(unicode.is_letter) { continue }
    expect is_found("xAcmeSteelx", "{char}Acme{char}Steel{char}")
    expect is_found("x{char}Acme{char}Steel{char}x", "AcmeSteel")
  }
}

// `reads_as` is what's left without case, accents and invisible characters. A space ends a word.
table Glyph | text: Str  | reads_as: Str {
  a         | "a"        | "a"
  capital_a | "Á"        | "a"
  circled_a | "Ⓐ"        | "a"
  b         | "b"        | "b"
  zhe       | "Ж"        | "ж"
  steel     | "鋼"       | "鋼"
  ki        | "कि"       | "कि"
  ku        | "कु"        | "कु"
  one       | "1"        | "1"
  wide_one  | "１"       | "1"
  two       | "2"        | "2"
  tamil_one | "௧"        | "௧"
  invisible | "\u{200b}" | ""
  accent    | "\u{1dc4}" | ""
  space     | " "        | " "
  hyphen    | "-"        | " "
  period    | "."        | " "
  dash      | "—"        | " "
  trademark | "™"        | " "
}

fn written(glyphs: [Glyph]) -> Text { glyphs.map(glyph => glyph.text).join("") }

fn words_of(glyphs: [Glyph]) -> List<Text> {
  glyphs.map(glyph => glyph.reads_as).join("").words().map(word => copy word)
}

fn would_join_numbers(before: Str, after: Str) -> Bool {
  ["1", "2", "௧"].any(digit => before.ends_with(digit))
    and ["1", "2", "௧"].any(digit => after.starts_with(digit))
}

fn plainly_run_together(words: [Text]) -> Text {
  var run = ""
  for word in words {
    run += if would_join_numbers(run, word) { "/{word}" } else { word }
  }

  run
}

// The rule for words, as README.md gives it.
fn plainly_respells(label: [Text], secret: [Text]) -> Bool {
  if secret.is_empty() { return false }
  run = plainly_run_together(secret)
  for first, word in label {
    for (at, _) in unicode.char_indices(word) {
      after = word[at..].strip_prefix(run) else continue
      if not would_join_numbers(word[..at], run) and not would_join_numbers(run, after) {
        return true
      }
    }

    for last in first..label.size {
      if plainly_run_together(label[first..last + 1]) == run { return true }
    }
  }

  false
}

fn random_glyphs(edit rng: Rng, min_count: Size, max_count: Size) -> List<Glyph> {
  count = rng.between(min_count, max_count)
  List.filled_by(count, _ => Glyph.all[rng.below(Glyph.all.size)])
}

// The same name or nearly, with its words divided differently and something on either side.
fn respelled(edit rng: Rng, name: [Glyph]) -> List<Glyph> {
  var glyphs = random_glyphs(edit rng, 0, 2)
  for glyph in name {
    alike = Glyph.all.filter(other => other.reads_as == glyph.reads_as)
    if rng.chance(if glyph.reads_as == " " { 0.5 } else { 0.95 }) {
      glyphs.push(alike[rng.below(alike.size)])
    }

    if rng.chance(0.2) { glyphs.push(:period) }
    if rng.chance(0.1) { glyphs.extend(random_glyphs(edit rng, 1, 1)) }
  }

  glyphs + random_glyphs(edit rng, 0, 2)
}

test "a name is found exactly when it's there as written, loosely or word for word" (seed: u64) {
  var rng = random.new(seed)
  for _ in 0..50 {
    // One name begins the other, so that a longer one that doesn't count may hide one that does.
    name = random_glyphs(edit rng, 2, 5)
    longer = name + random_glyphs(edit rng, 0, 3)
    label = respelled(edit rng, longer)
    expected = [name, longer].any(secret => {
      loose = loose_spelling(written(secret))
      plainly_mentions(written(label), written(secret))
        or (not loose.is_empty() and plainly_mentions(loose_spelling(written(label)), loose))
        or plainly_respells(words_of(label), words_of(secret))
    })

    var was_found = false
    check_labels([written(name), written(longer)], [written(label)]) catch :found(_, _) {
      was_found = true
    }

    expect was_found == expected
  }
}

test "every kind of string is searched, for the name, the identifier and the company" {
  source = listing.parse("unit kg mass 1\nconfidential process s-7 kg Acme\ncompany Meridian")
  secret = each("s-7", "Acme", "Meridian")
  line = each(
    "title {secret}",
    "unit {secret} mass 1",
    "unit t {secret} 1",
    "substance {secret} kg",
    "process {secret} kg A",
    "process a kg {secret}",
    "process a kg A\ncompany {secret}",
  )
  expect check(source, listing.parse("unit kg mass 1\n{line}")) fails :found(_, _)
  check(source, listing.parse("unit kg mass 1\nprocess a kg A"))
}
