// Works out what kind of line each one in a puzzle's file is, without looking at the others.
part of puzzles

// These cases are named for the words that begin their lines.
type Setting = mirror | allow | parts | unwritten
type Role = example | test

// Each Text is what's left to read, with no comment.
type LineKind =
  | ignored
  | setting(Setting, Text)
  | heading(Role, Text)
  | commented_heading
  | paths(Text)
  | mistaken(Problem)

// A line with a flaw in its text is refused. It still has a kind, since even such a heading ends
// the symbol above it.
type Line { kind: LineKind, flaw: Problem? }

// Some editors start a new line at these and others don't, so there's no telling what was meant.
fn is_line_break(c: Char) -> Bool { c is '\u{b}'..='\r' | '\u{85}' | '\u{2028}' | '\u{2029}' }

// Drops what can't be seen, such as a byte-order mark or a soft hyphen. Marks that change the
// direction of text are kept, since they do change how a line looks.
fn visible(text: Str) -> Text {
  var kept = ""
  for c in text.chars {
    if c.is_unsafe_to_print() or not unicode.is_default_ignorable(c) { kept.push_char(c) }
  }

  kept
}

const comment_signs = ascii_set("# ")

fn is_commented_heading(comment: Str) -> Bool {
  word = comment.trim_chars(comment_signs).cut(' ').0
  Role.from_name(word) is not none and comment.has(':')
}

// The text has one space between each word and the next.
fn kind_of(text: Str) -> LineKind {
  if text.is_empty() { return :ignored }
  if text.starts_with("#") {
    return if is_commented_heading(text) { :commented_heading } else { :ignored }
  }

  // A comment starts at a word, so that a feature can be named as "k#" is.
  line = text.cut_text(" #").0
  (word, after) = line.cut(' ')
  rest = after else ""

  // Only the whole phrase is a setting. Any other line that starts like it is refused as a mistake
  // wherever it is, so it's never told that it's late.
  if word == "parts" and rest != "stand apart" { return :mistaken(:bad_parts_line) }
  if Setting.from_name(word) is some(setting) { return :setting(setting, rest) }
  if Role.from_name(word) is some(role) { return :heading(role, rest) }
  if word.has(',') or word[0].is_digit() { :paths(line) } else { :mistaken(:unknown_word(word)) }
}

fn read_line(bytes: [u8]) -> Line {
  text = visible(bytes.utf8_lossy())
  flaw: Problem? = if bytes.utf8() is none {
    :not_utf8
  } else if unicode.trim(text).chars.any(is_line_break) {
    :stray_line_break
  } else {
    none
  }

  Line { kind: kind_of(unicode.words(text).join(" ")), flaw }
}
