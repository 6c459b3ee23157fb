// Looks for the removed processes' names, identifiers and companies in the strings that remain, as
// in a public product called "Frame from Halvorsen".
import extra/multi_search
import ./model { Model }
import ./spelling { Spelling, loose_spelling, run_together }

pub type Leak = found(secret: Text, label: Text) | too_many_secrets

pub Leak is Shown {
  fn text(self) -> Text {
    match self {
      :found(secret, label) =>
        "the confidential \"{secret}\" would survive in \"{label}\": rename one of them"
      :too_many_secrets => "there are too many confidential names to search for"
    }
  }
}

// Whether `secret` is somewhere in `text`, other than as part of a longer number.
pub spec fn mentions(text: [u8], secret: [u8]) -> Bool {
  secret.size > 0 and any at in 0..text.size { is_mentioned_at(text, secret, at) }
}

spec fn is_mentioned_at(text: [u8], secret: [u8], at: Int) -> Bool {
  appears_at(text, secret, at)
    and not is_between_digits(text, at)
    and not is_between_digits(text, at + secret.size)
}

spec fn is_between_digits(text: [u8], at: Int) -> Bool {
  0 < at < text.size and '0' <= text[at - 1] <= '9' and '0' <= text[at] <= '9'
}

// Like `mentions`, but only where the label's words leave room for a name.
spec fn spells(label: Spelling, secret: [u8]) -> Bool {
  secret.size > 0 and any at in 0..label.text.size { is_spelled_at(label, secret, at) }
}

spec fn is_spelled_at(label: Spelling, secret: [u8], at: Int) -> Bool {
  is_mentioned_at(label.text, secret, at) and label.can_hold_name(at, at + secret.size)
}

// This goes through the tables itself, so that it doesn't depend on `Model.labels`.
pub spec fn is_named_in(reduced: Model, secret: Str) -> Bool {
  (reduced.title is some(title) and mentions(title, secret))
    or (any unit in reduced.units {
      mentions(unit.name, secret) or mentions(unit.dimension, secret)
    })
    or (any substance in reduced.substances { mentions(substance.name, secret) })
    or (any process in reduced.processes {
      mentions(process.id, secret)
        or mentions(process.name, secret)
        or (process.company is some(company) and mentions(company, secret))
    })
}

pub spec fn names_no_removed_process(source: Model, reduced: Model) -> Bool {
  every process in source.processes {
    if process.is_confidential {
      not is_named_in(reduced, process.id)
        and not is_named_in(reduced, process.name)
        and (if process.company is some(company) { not is_named_in(reduced, company) })
    }
  }
}

pub fn check(source: Model, reduced: Model) fails Leak {
  claim if succeeds { names_no_removed_process(source, reduced) }

  // Nor is one there in another spelling. The spellings themselves are only tested.
  claim if succeeds {
    every process in source.processes {
      if process.is_confidential {
        every label in reduced.labels() {
          not mentions(loose_spelling(label), loose_spelling(process.id))
            and not mentions(loose_spelling(label), loose_spelling(process.name))
            and not spells(run_together(label), run_together(process.id).text)
            and not spells(run_together(label), run_together(process.name).text)
        }
      }
    }
  }

  claim if succeeds {
    every process in source.processes {
      if process.is_confidential and process.company is some(company) {
        every label in reduced.labels() {
          not mentions(loose_spelling(label), loose_spelling(company))
            and not spells(run_together(label), run_together(company).text)
        }
      }
    }
  }

  // It never makes a leak up.
  claim if fails :found(secret, label) {
    (any process in source.processes {
      process.is_confidential
        and (process.id == secret or process.name == secret or process.company == secret)
    })
      and (any other in reduced.labels() { other == label })
      and (mentions(label, secret)
        or mentions(loose_spelling(label), loose_spelling(secret))
        or spells(run_together(label), run_together(secret).text))
  }

  removed = source.processes.filter(process => process.is_confidential)
  secrets = removed.map(process => process.id[..])
    + removed.map(process => process.name[..])
    + model.companies(removed)
  labels = reduced.labels()
  prove every process in source.processes {
    if process.is_confidential {
      (any secret in secrets { secret == process.id })
        and (any secret in secrets { secret == process.name })
        and (if process.company is some(company) {
          any secret in secrets { secret == company }
        })
    }
  }

  check_labels(secrets, labels)
}

// The exact search comes first, so that it doesn't depend on what the other spellings drop.
fn check_labels(secrets: [Str], labels: [Str]) fails Leak {
  claim if succeeds {
    every label in labels {
      every secret in secrets { not mentions(label, secret) }
    }
  }

  claim if succeeds {
    every label in labels {
      every secret in secrets { not mentions(loose_spelling(label), loose_spelling(secret)) }
    }
  }

  claim if succeeds {
    every label in labels {
      every secret in secrets { not spells(run_together(label), run_together(secret).text) }
    }
  }

  claim if fails :found(secret, label) {
    (any other in secrets { other == secret })
      and (any other in labels { other == label })
      and (mentions(label, secret)
        or mentions(loose_spelling(label), loose_spelling(secret))
        or spells(run_together(label), run_together(secret).text))
  }

  found = search(secrets.map(secret => copy secret), labels.map(label => Spelling { text: label }))
    else search(
      secrets.map(loose_spelling),
      labels.map(label => Spelling { text: loose_spelling(label) }),
    )
    else search(secrets.map(secret => run_together(secret).text), labels.map(run_together))
  if found is some((secret, label)) { fail :found(secrets[secret], labels[label]) }
}

// Returns the positions of a secret and of a label that spells it, if there are any.
fn search(secrets: [Text], labels: [Spelling]) -> (Size, Size)? fails Leak {
  claim if succeeds and result is none {
    every label in labels {
      every secret in secrets { not spells(label, secret) }
    }
  }

  claim if succeeds and result is some((secret, label)) {
    secret < secrets.size and label < labels.size and spells(labels[label], secrets[secret])
  }

  claim if fails { fails :too_many_secrets }

  needles = secrets.map(secret => secret.bytes).filter(needle => not needle.is_empty())
  if needles.is_empty() { return none }

  // The library is proved to miss no match of the kind `longest`, but not of `overlapping`.
  searcher = multi_search.compile(needles, :longest, ignore_case: false) else fail :too_many_secrets
  known: Set<List<u8>> = Set.of(secrets.map(secret => copy secret.bytes))
  prove every secret in secrets { known.has(secret.bytes) }

  for position, label in labels {
    invariant every done in labels[..position] {
      every secret in secrets { not spells(done, secret) }
    }

    text = label.text.bytes
    var from = 0
    while searcher.find(text, from) is some(longest) {
      invariant 0 <= from <= text.size
      invariant every secret in secrets { is_absent_before(label, secret, from) }

      prove every secret in secrets {
        every at in from..longest.start { secret.size == 0 or not appears_at(text, secret, at) }
      }

      prove every secret in secrets {
        if appears_at(text, secret, longest.start) { longest.start + secret.size <= longest.end }
      }

      if mention_end(label, longest.start, longest.end, known) is some(end) {
        secret = secrets.find_where(each => each.bytes == text[longest.start..end])
          else panic("only secrets are known")
        prove is_spelled_at(label, secrets[secret], longest.start)
        return (secret, position)
      }

      prove every secret in secrets {
        secret.size == 0 or not is_spelled_at(label, secret, longest.start)
      } by {
        if secret.size > 0 and appears_at(text, secret, longest.start) {
          prove text[longest.start..longest.start + secret.size] == secret.bytes
          prove known.has(text[longest.start..longest.start + secret.size])
        }
      }

      from = longest.start + 1
    }

    prove every secret in secrets {
      every at in from..text.size { secret.size == 0 or not appears_at(text, secret, at) }
    }

    prove every secret in secrets { not spells(label, secret) }
  }

  none
}

spec fn is_absent_before(label: Spelling, secret: [u8], end: Int) -> Bool {
  secret.size == 0 or every at in 0..end { not is_spelled_at(label, secret, at) }
}

// Where the longest secret that starts here ends in the wrong place, a shorter one may still count.
fn mention_end(label: Spelling, start: Size, last_end: Size, secrets: Set<List<u8>>) -> Size? {
  require start <= last_end <= label.text.size

  claim if result is some(end) {
    start < end <= last_end
      and not is_between_digits(label.text, start)
      and not is_between_digits(label.text, end)
      and label.can_hold_name(start, end)
  }

  claim if result is none and not is_between_digits(label.text, start) {
    every end in start + 1..last_end + 1 {
      is_between_digits(label.text, end)
        or not label.can_hold_name(start, end)
        or not secrets.has(label.text.bytes[start..end])
    }
  }

  text = label.text.bytes
  if splits_number(text, start) { return none }
  for end in reverse start + 1..last_end + 1 {
    if not splits_number(text, end)
        and label.can_hold_name(start, end)
        and secrets.has(text[start..end]) {
      return end
    }
  }

  none
}

// Plant 12 doesn't mention Plant 1. Without this, no model with numbered processes could be shared.
fn splits_number(text: [u8], at: Int) -> Bool {
  0 < at < text.size and text[at - 1].is_digit() and text[at].is_digit()
}
