// A puzzle, and how it's read from its file. README.md describes the format.
part lines

import unicode
import ./grid { Point, Stroke }
import ./mirrors { Mirror }
import ./shapes { Rules, Shape }

pub data Symbol { name: Text, features: List<Text>, shape: Shape }

// What the lines before the first symbol say.
pub data Settings {
  mirrors: List<Mirror> = [],
  allows_gaps: Bool = false,  // Whether a part's strokes can be apart, as those of = are.
  // Whether a shape only appears where no other stroke touches it.
  parts_stand_apart: Bool = false,
  unwritten: List<Text> = [],  // The features that need no part.
}

// The rules permit these reflections, alone or combined, and no others.
pub spec fn Settings.are_followed_by(self, rules: Rules) -> Bool {
  mirrors.are_permitted(rules.orientations, @mirrors)
    and rules.allows_gaps == @allows_gaps
    and rules.parts_stand_apart == @parts_stand_apart
}

// The unwritten features are left out, so that naming one can't change what matches.
pub fn Settings.rules(self) -> Rules {
  claim @are_followed_by(result) and result.are_closed()

  Rules {
    orientations: mirrors.orientations(@mirrors),
    allows_gaps: @allows_gaps,
    parts_stand_apart: @parts_stand_apart,
  }
}

pub data Puzzle {
  settings: Settings = Settings {},
  examples: List<Symbol> = [],
  tests: List<Symbol> = [],
}

pub type Problem =
  | not_utf8
  | stray_line_break
  | unknown_word(Text)
  | unknown_mirror(Text)
  | no_mirror
  | unknown_allowance
  | bad_parts_line
  | no_unwritten_feature
  | late_setting
  | bad_heading
  | stroke_in_heading
  | control_character
  | name_taken(Text)
  | blank_feature
  | hash_feature
  | repeated_feature(Text)
  | stroke_without_symbol
  | stroke_after_commented_heading
  | bad_point(Text)
  | no_length
  | no_strokes(Text)
  | no_examples
  | no_features

pub data Mistake { line_number: Int, problem: Problem }

const mirror_words = Mirror.all.map(mirror => copy mirror.word).join(", ")

pub fn Problem.message(self) -> Text {
  match self {
    :not_utf8 => "this isn't UTF-8 text"
    :stray_line_break => "this line has a line break in it that isn't LF or CR LF"
    :unknown_word(word) =>
      "expected mirror, allow, parts, unwritten, example, test or a point, but found '{word}'"
    :unknown_mirror(word) => "'{word}' isn't a reflection: choose from {mirror_words}"
    :no_mirror => "name at least one of {mirror_words}"
    :unknown_allowance => "expected 'allow gaps'"
    :bad_parts_line => "expected 'parts stand apart'"
    :no_unwritten_feature => "name at least one feature"
    :late_setting => "this line has to come before the first symbol"
    :bad_heading => "expected a name, a colon and the features, as in 'example 1: water, plural'"
    :stroke_in_heading => "strokes go on the lines below a symbol's name and features"
    :control_character => "a name or a feature has a control character in it"
    :name_taken(name) => "there's already a symbol named '{name}'"
    :blank_feature => "a feature is blank"
    :hash_feature => "a feature can't start with '#'"
    :repeated_feature(feature) => "the feature '{feature}' is listed twice"
    :stroke_without_symbol => "strokes have to follow an example or a test line"
    :stroke_after_commented_heading => "these strokes follow a heading that's commented out"
    :bad_point(word) => {
      limit = grid.max_coordinate
      "'{word}' isn't a point: write x,y with no space, in whole numbers from -{limit} to {limit}"
    }
    :no_length => "a stroke needs two different points"
    :no_strokes(name) => "the symbol '{name}' has no strokes"
    :no_examples => "the puzzle has no examples"
    :no_features => "no example has a feature"
  }
}

// A symbol as it was entered, whose heading is at line_number.
type Entry {
  name: Text,
  line_number: Int,
  role: Role,
  features: List<Text>,
  strokes: List<Stroke> = [],
  is_closed: Bool = false,  // A heading that's commented out has come after some of its strokes.
}

type Draft { settings: Settings = Settings {}, entries: Map<Text, Entry> = Map() }

// The symbol that any strokes belong to.
fn Draft.latest(self) -> edit Entry? {
  if @entries.is_empty() { none } else { @entries.value_at(@entries.size - 1) }
}

fn read_mirror(word: Str) -> Mirror {
  Mirror.all.first_where(mirror => mirror.word == word) else fail Problem.unknown_mirror(word)
}

// Spellings that differ only in how an accent is encoded are the same name.
fn read_name(text: Str) -> Text {
  name = unicode.nfc(text.trim())
  if name.chars.any(c => c.is_unsafe_to_print()) { fail Problem.control_character }
  name
}

fn read_features(text: Str) -> List<Text> {
  var features = List<Text>()
  if text.is_blank() { return features }
  for item in text.split(',') {
    feature = read_name(item)
    if feature.is_empty() { fail Problem.blank_feature }
    if feature.starts_with("#") { fail Problem.hash_feature }
    if features.has(feature) { fail Problem.repeated_feature(feature) }
    features.push(feature)
  }

  features
}

fn read_point(word: Str) -> Point? {
  (x, y) = word.cut(',')
  Point.at(try x.to_int(), try (try y).to_int())
}

fn is_point(items: [Str]) -> Bool { read_point(items.join(",")) is not none }

// It takes two points in a row, since "1,2" alone can be a list of features. Commas may join other
// features to them, as in "water,0,0 1,2,big".
fn has_stroke(text: Str) -> Bool {
  spaced = text.replace(";", " ")
  words = spaced.words().map(word => word.split(',').list())
  for i in 1..words.size {
    if is_point(words[i - 1].last_items(2)) and is_point(words[i].first_items(2)) { return true }
  }

  false
}

// A path is a series of points, each joined to the next by a stroke.
fn read_path(path: Str) -> List<Stroke> {
  points = path.words().map(word => read_point(word) else fail Problem.bad_point(word))
  if points.size < 2 { fail Problem.no_length }
  var strokes = List<Stroke>()
  for i in 1..points.size {
    if points[i - 1] == points[i] { fail Problem.no_length }
    strokes.push(Stroke.between(points[i - 1], points[i]))
  }

  strokes
}

fn Settings.add(edit self, setting: Setting, words: Str) {
  match setting {
    :mirror => {
      named = words.replace(",", " ").words().map(read_mirror)
      if named.is_empty() { fail Problem.no_mirror }
      for mirror in named { @mirrors.push_unique(mirror) }
    }
    :allow => {
      if words != "gaps" { fail Problem.unknown_allowance }
      @allows_gaps = true
    }
    :parts => @parts_stand_apart = true
    :unwritten => {
      if has_stroke(words) { fail Problem.stroke_in_heading }
      named = read_features(words)
      if named.is_empty() { fail Problem.no_unwritten_feature }
      for feature in named { @unwritten.push_unique(feature) }
    }
  }
}

fn Draft.add_heading(edit self, heading: Str, line_number: Int, role: Role) {
  (title, some(features)) = heading.cut(':') else fail Problem.bad_heading
  if has_stroke(features) { fail Problem.stroke_in_heading }
  name = read_name(title)
  if name.is_empty() { fail Problem.bad_heading }
  if @entries.has(name) { fail Problem.name_taken(name) }
  @entries[name] = Entry { name, line_number, role, features: read_features(features) }
}

fn Draft.add_paths(edit self, paths: Str) {
  edit entry = @latest() else fail Problem.stroke_without_symbol
  if entry.is_closed { fail Problem.stroke_after_commented_heading }
  for path in paths.split(';') { entry.strokes.append(read_path(path)) }
}

fn Draft.add_line(edit self, line: Line, line_number: Int) {
  if line.flaw is some(problem) { fail problem }
  match line.kind {
    :ignored => {}
    :setting(setting, words) => {
      if not @entries.is_empty() { fail Problem.late_setting }
      @settings.add(setting, words)
    }
    :heading(role, heading) => @add_heading(heading, line_number, role)

    // An old heading may be kept above a symbol's first strokes. Further down, it starts another
    // symbol.
    :commented_heading => if edit @latest() is some(entry) {
      entry.is_closed = not entry.strokes.is_empty()
    }
    :paths(paths) => @add_paths(paths)
    :mistaken(problem) => fail problem
  }
}

// Fails if the latest symbol has no strokes.
fn Draft.check_strokes(self) {
  if @latest() is some(entry) and entry.strokes.is_empty() {
    fail Mistake { line_number: entry.line_number, problem: :no_strokes(entry.name) }
  }
}

fn Draft.puzzle(self) -> Puzzle {
  var puzzle = Puzzle { settings: @settings }
  for name, entry in @entries {
    symbol = Symbol { name, features: entry.features, shape: Shape.of(entry.strokes) }
    if entry.role == :test { puzzle.tests.push(symbol) } else { puzzle.examples.push(symbol) }
  }

  puzzle
}

// Fails for the mistakes that only show once the whole file has been read.
fn Draft.finish(self, last_line_number: Int) -> Puzzle {
  @check_strokes()
  puzzle = @puzzle()
  first = puzzle.examples.first()
    else fail Mistake { line_number: last_line_number, problem: :no_examples }

  if puzzle.examples.all(example => example.features.is_empty()) {
    fail Mistake { line_number: @entries[first.name].line_number, problem: :no_features }
  }

  puzzle
}

pub fn read(file: [u8]) -> Puzzle {
  claim if succeeds {
    any example in result.examples { not example.features.is_empty() }
  }

  var draft = Draft {}, last_line_number = 1
  for index, bytes in file.split('\n').list() {
    line_number = index + 1
    line = read_line(bytes)

    // A symbol is finished once the next heading begins, whatever is wrong with the rest of that.
    if line.kind is :heading(_, _) { draft.check_strokes() }
    draft.add_line(line, line_number) catch problem { fail Mistake { line_number, problem } }
    if not bytes.is_empty() { last_line_number = line_number }
  }

  draft.finish(last_line_number)
}
