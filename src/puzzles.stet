// A puzzle, and how it's read from its file. README.md describes the format.
import unicode
import ./grid { Point, Stroke }
import ./mirrors { Mirror }
import ./shapes { Rules, Shape }

pub data Symbol { name: Text, features: List<Text>, shape: Shape }

// What the lines before the first symbol say.
pub data Settings {
  mirrors: List<Mirror> = [],
  allows_gaps: Bool = false,  // Whether a part's strokes can be apart, as those of = are.
  // Whether a shape only appears where no other stroke touches it.
  parts_stand_apart: Bool = false,
  unwritten: List<Text> = [],  // The features that need no part.
}

// The rules permit these reflections, alone or combined, and no others.
pub spec fn Settings.are_followed_by(self, rules: Rules) -> Bool {
  mirrors.are_permitted(rules.orientations, @mirrors)
    and rules.allows_gaps == @allows_gaps
    and rules.parts_stand_apart == @parts_stand_apart
}

// The unwritten features are left out, so that naming one can't change what matches.
pub fn Settings.rules(self) -> Rules {
  claim @are_followed_by(result) and result.are_closed()

  Rules {
    orientations: mirrors.orientations(@mirrors),
    allows_gaps: @allows_gaps,
    parts_stand_apart: @parts_stand_apart,
  }
}

pub data Puzzle {
  settings: Settings = Settings {},
  examples: List<Symbol> = [],
  tests: List<Symbol> = [],
}

pub type Problem =
  | not_utf8
  | stray_line_break
  | unknown_word(Text)
  | unknown_mirror(Text)
  | no_mirror
  | unknown_allowance
  | bad_parts_line
  | no_unwritten_feature
  | late_setting
  | bad_heading
  | stroke_in_heading
  | control_character
  | name_taken(Text)
  | blank_feature
  | hash_feature
  | repeated_feature(Text)
  | stroke_without_symbol
  | stroke_after_commented_heading
  | bad_point(Text)
  | no_length
  | no_strokes(Text)
  | no_examples
  | no_features

pub data Mistake { line_number: Int, problem: Problem }

const mirror_words = Mirror.all.map(mirror => copy mirror.word).join(", ")

pub fn Problem.message(self) -> Text {
  match self {
    :not_utf8 => "this isn't UTF-8 text"
    :stray_line_break => "this line has a line break in it that isn't LF or CR LF"
    :unknown_word(word) =>
      "expected mirror, allow, parts, unwritten, example, test or a point, but found '{word}'"
    :unknown_mirror(word) => "'{word}' isn't a reflection: choose from {mirror_words}"
    :no_mirror => "name at least one of {mirror_words}"
    :unknown_allowance => "expected 'allow gaps'"
    :bad_parts_line => "expected 'parts stand apart'"
    :no_unwritten_feature => "name at least one feature"
    :late_setting => "this line has to come before the first symbol"
    :bad_heading => "expected a name, a colon and the features, as in 'example 1: water, plural'"
    :stroke_in_heading => "strokes go on the lines below a symbol's name and features"
    :control_character => "a name or a feature has a control character in it"
    :name_taken(name) => "there's already a symbol named '{name}'"
    :blank_feature => "a feature is blank"
    :hash_feature => "a feature can't start with '#'"
    :repeated_feature(feature) => "the feature '{feature}' is listed twice"
    :stroke_without_symbol => "strokes have to follow an example or a test line"
    :stroke_after_commented_heading => "these strokes follow a heading that's commented out"
    :bad_point(word) => {
      limit = grid.max_coordinate
      "'{word}' isn't a point: write x,y with no space, in whole numbers from -{limit} to {limit}"
    }
    :no_length => "a stroke needs two different points"
    :no_strokes(name) => "the symbol '{name}' has no strokes"
    :no_examples => "the puzzle has no examples"
    :no_features => "no example has a feature"
  }
}

// A symbol as it was entered, whose heading is at line_number.
type Entry {
  line_number: Int,
  is_test: Bool,
  features: List<Text>,
  strokes: List<Stroke> = [],
  is_closed: Bool = false,  // A heading that's commented out has come after some of its strokes.
}

type Draft { settings: Settings = Settings {}, entries: Map<Text, Entry> = Map() }

fn read_mirror(word: Str) -> Mirror {
  Mirror.all.first_where(mirror => mirror.word == word) else fail Problem.unknown_mirror(word)
}

// Spellings that differ only in how an accent is encoded are the same name.
fn read_name(text: Str) -> Text {
  name = unicode.nfc(text.trim())
  if name.chars.any(c => c.is_unsafe_to_print()) { fail Problem.control_character }
  name
}

fn read_features(text: Str) -> List<Text> {
  var features = List<Text>()
  if text.is_blank() { return features }
  for item in text.split(',') {
    feature = read_name(item)
    if feature.is_empty() { fail Problem.blank_feature }
    if feature.starts_with("#") { fail Problem.hash_feature }
    if features.has(feature) { fail Problem.repeated_feature(feature) }
    features.push(feature)
  }

  features
}

fn read_point(word: Str) -> Point? {
  (x, y) = word.cut(',')
  Point.at(try x.to_int(), try (try y).to_int())
}

fn is_point(items: [Str]) -> Bool { read_point(items.join(",")) is not none }

// It takes two points in a row, since "1,2" alone can be a list of features. Commas may join other
// features to them, as in "water,0,0 1,2,big".
fn has_stroke(text: Str) -> Bool {
  spaced = text.replace(";", " ")
  words = spaced.words().map(word => word.split(',').list())
  for i in 1..words.size {
    if is_point(words[i - 1].last_items(2)) and is_point(words[i].first_items(2)) { return true }
  }

  false
}

// A path is a series of points, each joined to the next by a stroke.
fn read_path(path: Str) -> List<Stroke> {
  points = path.words().map(word => read_point(word) else fail Problem.bad_point(word))
  if points.size < 2 { fail Problem.no_length }
  var strokes = List<Stroke>()
  for i in 1..points.size {
    if points[i - 1] == points[i] { fail Problem.no_length }
    strokes.push(Stroke.between(points[i - 1], points[i]))
  }

  strokes
}

fn Draft.add_mirrors(edit self, words: Str) {
  if not @entries.is_empty() { fail Problem.late_setting }
  named = words.replace(",", " ").words().map(read_mirror)
  if named.is_empty() { fail Problem.no_mirror }
  for mirror in named { @settings.mirrors.push_unique(mirror) }
}

fn Draft.allow(edit self, words: Str) {
  if not @entries.is_empty() { fail Problem.late_setting }
  if words != "gaps" { fail Problem.unknown_allowance }
  @settings.allows_gaps = true
}

fn Draft.set_parts_apart(edit self, words: Str) {
  if words != "stand apart" { fail Problem.bad_parts_line }
  if not @entries.is_empty() { fail Problem.late_setting }
  @settings.parts_stand_apart = true
}

fn Draft.add_unwritten(edit self, features: Str) {
  if not @entries.is_empty() { fail Problem.late_setting }
  if has_stroke(features) { fail Problem.stroke_in_heading }
  named = read_features(features)
  if named.is_empty() { fail Problem.no_unwritten_feature }
  for feature in named { @settings.unwritten.push_unique(feature) }
}

fn Draft.add_heading(edit self, heading: Str, line_number: Int, is_test: Bool) {
  (title, some(features)) = heading.cut(':') else fail Problem.bad_heading
  if has_stroke(features) { fail Problem.stroke_in_heading }
  name = read_name(title)
  if name.is_empty() { fail Problem.bad_heading }
  if @entries.has(name) { fail Problem.name_taken(name) }
  @entries[name] = Entry { line_number, is_test, features: read_features(features) }
}

fn Draft.add_paths(edit self, paths: Str) {
  if @entries.is_empty() { fail Problem.stroke_without_symbol }
  edit entry = @entries.value_at(@entries.size - 1)
  if entry.is_closed { fail Problem.stroke_after_commented_heading }
  for path in paths.split(';') { entry.strokes.append(read_path(path)) }
}

fn is_heading(line: Str) -> Bool { unicode.words(line).first() is some("example" | "test") }

const comment_signs = ascii_set("# ")

// An old heading may be kept above a symbol's first strokes. Further down, it starts another
// symbol.
fn Draft.add_comment(edit self, comment: Str) {
  if @entries.is_empty() { return }
  edit entry = @entries.value_at(@entries.size - 1)
  if is_heading(comment.trim_chars(comment_signs)) and comment.has(':') {
    entry.is_closed = not entry.strokes.is_empty()
  }
}

// Some editors start a new line at these and others don't, so there's no telling what was meant.
fn is_line_break(c: Char) -> Bool { c is '\u{b}'..='\r' | '\u{85}' | '\u{2028}' | '\u{2029}' }

// Drops what can't be seen, such as a byte-order mark or a soft hyphen. Marks that change the
// direction of text are kept, since they do change how a line looks.
fn visible(text: Str) -> Text {
  var kept = ""
  for c in text.chars {
    if c.is_unsafe_to_print() or not unicode.is_default_ignorable(c) { kept.push_char(c) }
  }

  kept
}

// Returns the line's words with a space between each.
fn read_line(bytes: [u8]) -> Text {
  text = visible(bytes.utf8() else fail Problem.not_utf8)
  if unicode.trim(text).chars.any(is_line_break) { fail Problem.stray_line_break }
  unicode.words(text).join(" ")
}

fn Draft.add_line(edit self, bytes: [u8], line_number: Int) {
  text = read_line(bytes)

  // A comment starts at a word, so that a feature can be named as "k#" is.
  line = text.cut_text(" #").0
  (word, rest) = line.cut(' ')
  match word {
    "" => {}
    _ if word.starts_with("#") => @add_comment(text)
    "mirror" => @add_mirrors(rest else "")
    "allow" => @allow(rest else "")
    "parts" => @set_parts_apart(rest else "")
    "unwritten" => @add_unwritten(rest else "")
    "example" | "test" => @add_heading(rest else "", line_number, is_test: word == "test")
    _ if word.has(',') or word[0].is_digit() => @add_paths(line)
    else => fail Problem.unknown_word(word)
  }
}

// Fails if the latest symbol has no strokes.
fn Draft.check_strokes(self) {
  if @entries.is_empty() { return }
  at = @entries.size - 1
  entry = @entries.value_at(at)
  if entry.strokes.is_empty() {
    fail Mistake { line_number: entry.line_number, problem: :no_strokes(@entries.key_at(at)) }
  }
}

pub fn read(file: [u8]) -> Puzzle {
  claim if succeeds {
    any example in result.examples { not example.features.is_empty() }
  }

  var draft = Draft {}, last_line_number = 1
  for index, line in file.split('\n').list() {
    line_number = index + 1

    // A symbol is finished once the next heading begins, whatever is wrong with the rest of that.
    if is_heading(visible(line.utf8_lossy())) { draft.check_strokes() }
    draft.add_line(line, line_number) catch problem { fail Mistake { line_number, problem } }
    if not line.is_empty() { last_line_number = line_number }
  }

  draft.check_strokes()

  var puzzle = Puzzle { settings: draft.settings }
  for name, entry in draft.entries {
    symbol = Symbol { name, features: entry.features, shape: Shape.of(entry.strokes) }
    if entry.is_test { puzzle.tests.push(symbol) } else { puzzle.examples.push(symbol) }
  }

  if puzzle.examples.is_empty() {
    fail Mistake { line_number: last_line_number, problem: :no_examples }
  }

  if puzzle.examples.all(example => example.features.is_empty()) {
    first = draft.entries[puzzle.examples[0].name]
    fail Mistake { line_number: first.line_number, problem: :no_features }
  }

  puzzle
}
