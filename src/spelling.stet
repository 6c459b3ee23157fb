// The spellings in which strings are compared with a removed name.
import text_search
import unicode

// What a position between two bytes lies in. An edge is where a word begins or ends.
pub type Gap = edge | in_word | in_number

// `gaps` has an entry for each position from 0 to the text's size, if words are told apart.
pub data Spelling { text: Text, gaps: List<Gap>? = none }

// Whether this part of the text is whole words, or lies inside one word and splits no number. Where
// words aren't told apart, any part will do.
pub fn Spelling.can_hold_name(self, start: Int, end: Int) -> Bool {
  gaps = @gaps else return true
  (gaps.get(start) == :edge and gaps.get(end) == :edge)
    or (gaps.get(start) != :in_number
      and gaps.get(end) != :in_number
      and gaps.slice(start + 1, end)?.has(:edge) == false)
}

// Ignores case, accents and invisible characters, and whether words are joined by spaces, hyphens
// or underscores.
pub fn loose_spelling(text: Str) -> Text {
  unicode.words(folded(text).replace("-", " ").replace("_", " ")).join(" ")
}

// Keeps just the words, with nothing between them but a space to keep two numbers apart.
pub fn run_together(text: Str) -> Spelling {
  // Folding would turn these signs into letters, and add them to the name that they follow.
  unmarked = text.replace("™", " ").replace("℠", " ")

  var run = "", gaps = List<Gap>(), is_in_word = false, ends_in_digit = false
  for char in folded(unmarked).chars {
    kind = kind_of(char)
    if kind is :separator { is_in_word = false }
    if kind is :separator | :accent or (kind is :sign and not is_in_word) { continue }

    follows_digit = ends_in_digit and kind is :digit
    if follows_digit and not is_in_word {
      run.push(' ')
      gaps.push(:edge)
    }

    gaps.push(if not is_in_word { :edge } else if follows_digit { :in_number } else { :in_word })
    run.push_char(char)
    gaps.grow_to(run.size, :in_word)
    is_in_word = true
    ends_in_digit = kind is :digit
  }

  gaps.push(:edge)
  Spelling { text: run, gaps }
}

fn folded(text: Str) -> Text {
  visible = unicode.split_where(text, unicode.is_default_ignorable).join("")
  text_search.fold(unicode.nfkc(visible))
}

// A sign is a mark that belongs to one alphabet, such as a Hindi vowel, and is part of its word. An
// accent is one that any alphabet may use, and that's too rare for folding to have dropped it.
type Kind = letter | digit | sign | accent | separator

fn kind_of(char: Char) -> Kind {
  if unicode.is_letter(char) { return :letter }
  match unicode.category(char) {
    :decimal_number | :letter_number | :other_number => :digit
    :nonspacing_mark | :spacing_mark | :enclosing_mark => {
      if unicode.script(char) is :inherited { :accent } else { :sign }
    }
    else => :separator
  }
}
