// Looks for the removed processes' names and identifiers in the strings that remain, as in a public
// product called "Frame from Halvorsen".
import text_search
import unicode
import extra/multi_search
import ./model { Model }

pub type Leak = found(secret: Text, label: Text) | too_many_secrets

pub Leak is Shown {
  fn text(self) -> Text {
    match self {
      :found(secret, label) =>
        "the confidential \"{secret}\" would survive in \"{label}\": rename one of them"
      :too_many_secrets => "there are too many confidential names to search for"
    }
  }
}

pub fn check(source: Model, reduced: Model) fails Leak {
  removed = source.processes.filter(process => process.is_confidential)
  secrets = removed.map(process => process.id[..]) + removed.map(process => process.name[..])
  check_labels(secrets, reduced.labels())
}

// The exact search comes first, so that it doesn't depend on what the loose spelling drops.
fn check_labels(secrets: [Str], labels: [Str]) fails Leak {
  search(secrets, labels, text => copy text)
  search(secrets, labels, loose_spelling)
}

// Ignores case and accents, and whether words are joined by spaces, hyphens or underscores.
fn loose_spelling(text: Str) -> Text {
  folded = text_search.fold(unicode.nfkc(text))
  unicode.words(folded.replace("-", " ").replace("_", " ")).join(" ")
}

fn search(secrets: [Str], labels: [Str], spell: fn(Str) -> Text) fails Leak {
  spelled = secrets.map(secret => (secret, spell(secret))).filter(pair => not pair.1.is_empty())
  if spelled.is_empty() { return }
  searcher = multi_search.compile(
    spelled.map(pair => pair.1.bytes),
    :overlapping,
    ignore_case: false,
  ) else fail :too_many_secrets

  for label in labels {
    text = spell(label)
    var found: Int? = none
    searcher.each_end(text, (end, index) => {
      start = end - spelled[index].1.size
      if not splits_number(text, start) and not splits_number(text, end) { found = index }
    })

    if found is some(index) { fail :found(spelled[index].0, label) }
  }
}

// Plant 12 doesn't mention Plant 1. Without this, no model with numbered processes could be shared.
fn splits_number(text: [u8], at: Int) -> Bool {
  0 < at < text.size and text[at - 1].is_digit() and text[at].is_digit()
}
