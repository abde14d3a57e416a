// Puts a line's characters in the order that a viewer shows them, from left to right. It follows
// Unicode's bidirectional algorithm (UAX 9), for letters, digits and isolates that don't nest.
import unicode

type Kind = ltr | rtl | digit | arabic_digit | neutral

// A character, or a whole isolate, which the words around it take for a neutral one.
data Unit { shown: Text, kind: Kind }

// A line of the picture runs from left to right.
pub fn line(words: Str) -> Text { ordered(units(words), :ltr) }

// A name's own direction is that of its first letter.
pub fn name(words: Str) -> Text {
  found = units(words)
  ordered(found, found.first_where(unit => unit.kind is :ltr | :rtl)?.kind else :ltr)
}

fn units(words: Str) -> List<Unit> {
  (before, isolate) = words.cut_text("\u{2068}")
  plain = before.char_list().map(c => Unit { shown: "{c}", kind: kind_of(c) })
  (inside, after) = (isolate else return plain).cut_text("\u{2069}")
  plain + [Unit { shown: name(inside), kind: :neutral }] + units(after else "")
}

fn kind_of(c: Char) -> Kind {
  if c.is_digit() { return :digit }
  if c is '\u{660}'..='\u{669}' { return :arabic_digit }
  if not unicode.is_letter(c) { return :neutral }
  if unicode.script(c) is :hebrew | :arabic | :thaana | :adlam { :rtl } else { :ltr }
}

fn ordered(found: [Unit], base: Kind) -> Text {
  // A digit that follows a left-to-right letter counts as one.
  kinds: List<Kind> = List.filled_by(found.size, at => {
    letter = found[..at].last_where(unit => unit.kind is :ltr | :rtl)?.kind else base
    if found[at].kind == :digit and letter == :ltr { :ltr } else { found[at].kind }
  })

  var placed = List.filled_by(found.size, at => (level(kinds, at, base), found[at].shown))
  for least in [2, 1] {
    placed = placed.chunks_by(unit => unit.0 >= least).flat_map(run => {
      if run[0].0 >= least { run.reversed() } else { copy run }
    })
  }

  placed.map(unit => unit.1).join("")
}

// Odd levels run from right to left.
fn level(kinds: [Kind], at: Size, base: Kind) -> Int {
  var kind = kinds[at]
  if kind == :neutral {
    // It follows its neighbors if they agree, and to it a number is right-to-left.
    is_after_ltr = (kinds[..at].last_where(other => other != :neutral) else base) == :ltr
    is_before_ltr = (kinds[at..].first_where(other => other != :neutral) else base) == :ltr
    kind = if is_after_ltr != is_before_ltr { base } else if is_after_ltr { :ltr } else { :rtl }
  }

  if kind == :rtl { 1 } else if kind == :ltr and base == :ltr { 0 } else { 2 }
}

test "right-to-left words swap places, unless they're isolated" {
  (alef, bet) = ("\u{5d0}", "\u{5d1}")
  expect line("a → {alef} → {bet} → b") == "a → {bet} → {alef} → b"
  expect line("\u{2068}{alef}\u{2069} → \u{2068}{bet}\u{2069}") == "{alef} → {bet}"
  expect name("{alef}{bet} 12 ab") == "ab 12 {bet}{alef}"
}
