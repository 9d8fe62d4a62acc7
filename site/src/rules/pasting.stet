// Lines from a spreadsheet that begin with a variant's name. No position comes into it, so they can
// be in any order.
import ./answers { Answer }
import ./names
import ./options { Choice, OptionId, Options }
import ./scopes { Scope, Variant, is_same }
import ./values { Field }

pub data Entry { field: Field, text: Text }
pub data NamedLine { name: Text, entries: List<Entry> }

// The first line that would put a barcode in another field.
pub data Misplaced { name: Text, field: Field }

// The names that stop a paste.
pub data Misnamed { unknown: List<Text>, ambiguous: List<Text>, repeated: List<Text> }

pub type Refusal = too_many_cells | misnamed(Misnamed) | misplaced(Misplaced)

pub fn Refusal.explain(self) -> Text {
  match self {
    :too_many_cells => "Nothing was pasted, since a line has more cells than there are columns."
    :misnamed(misnamed) => misnamed.explain()
    :misplaced(Misplaced { name, field }) => {
      "Nothing was pasted. The line for “{name}” would put a barcode in {field.label}. "
        + "Hide the columns that your sheet doesn't have, and paste again."
    }
  }
}

fn Misnamed.explain(self) -> Text {
  var text = "Nothing was pasted."
  if @unknown.has("") { text += " A line has no name." }
  for (reason, at_fault) in [
    ("No variant is named", @unknown.filter(name => not name.is_empty())),
    ("More than one variant could be named", @ambiguous),
    ("The same variant is on more than one line:", @repeated),
  ] {
    if at_fault.is_empty() { continue }
    text += " {reason} {Set.of(at_fault).keys().map(name => "“{name}”").join(", ")}."
  }

  text
}

// `columns` has the field of each column that shows, or none for one that can't be filled.
pub fn named_lines(pasted: [List<Text>], columns: [Field?]) -> List<NamedLine> {
  if pasted.any(texts => texts.size > columns.size) { fail Refusal.too_many_cells }
  pasted.map(texts => named_line(texts, columns))
}

fn named_line(texts: [Text], columns: [Field?]) -> NamedLine {
  var entries = List<Entry>()
  for i, text in texts {
    field = columns[i] else continue
    entries.push(Entry { field, text })
  }

  NamedLine { name: texts[0], entries }
}

fn Entry.is_misplaced(self) -> Bool { @field != :barcode and Field.barcode.read(@text) is :good(_) }

fn first_misplaced(lines: [NamedLine]) -> Misplaced? {
  claim (result is none) == every line in lines {
    every entry in line.entries { not entry.is_misplaced() }
  }

  for line in lines {
    entry = line.entries.first_where(it => it.is_misplaced()) else continue
    return Misplaced { name: options.tidy_name(line.name), field: entry.field }
  }

  none
}

// Returns the answers that the lines give, each for the variant that its line names.
pub fn answers_in(lines: [NamedLine], directory: Directory) -> List<Answer> {
  // It's refused exactly when a line doesn't name just one variant, two name the same one, or one
  // has a barcode in another field.
  claim succeeds == every line in lines {
    directory.find(line.name).size == 1
      and lines.count(other => directory.find(other.name) == directory.find(line.name)) == 1
      and every entry in line.entries { not entry.is_misplaced() }
  }

  // No value goes to a variant that its line doesn't name.
  claim if succeeds {
    every answer in result {
      any line in lines {
        directory.find(line.name) == [answer.scope]
          and line.entries.has(Entry { field: answer.field, text: answer.text })
      }
    }
  }

  // No barcode becomes a price or a weight.
  claim if succeeds {
    every answer in result {
      answer.field == :barcode or Field.barcode.read(answer.text) is not :good(_)
    }
  }

  // No value is left out.
  claim if succeeds {
    every line in lines {
      every entry in line.entries {
        result.has(Answer {
          field: entry.field,
          scope: directory.find(line.name)[0],
          text: entry.text,
        })
      }
    }
  }

  found = lines.map(line => Found { line, variants: directory.find(line.name) })
  unknown = found.filter(it => it.variants.is_empty())
  ambiguous = found.filter(it => it.variants.size > 1)
  repeated = found.filter(
    it => it.variants.size == 1 and found.count(other => other.variants == it.variants) > 1
  )
  if unknown.size + ambiguous.size + repeated.size > 0 {
    fail Refusal.misnamed(Misnamed {
      unknown: names_of(unknown),
      ambiguous: names_of(ambiguous),
      repeated: names_of(repeated),
    })
  }

  if first_misplaced(lines) is some(misplaced) { fail Refusal.misplaced(misplaced) }
  found.flat_map(it => it.line.entries.map(entry => Answer {
    field: entry.field,
    scope: it.variants[0],
    text: entry.text,
  }))
}

data Found { line: NamedLine, variants: List<Variant> }

fn names_of(found: [Found]) -> List<Text> { found.map(it => options.tidy_name(it.line.name)) }

// What the seller is told once the lines have given some answers.
pub fn summary(lines: [NamedLine], entered: [Answer]) -> Text {
  "Pasted {lines.size.with_noun("line", "lines")} by name. Filled {columns_of(entered)}."
}

// As in "the Price and Weight columns".
fn columns_of(entered: [Answer]) -> Text {
  var labels = Set.of(entered.map(answer => Text(answer.field.label))).keys()
  last = labels.pop() else panic("something was entered")
  if labels.is_empty() { "the {last} column" } else { "the {labels.join(", ")} and {last} columns" }
}

// One way to write a choice, as "Black" or as "Lens: Black". Its own name may have a "·" in it, so
// it's a list of parts.
data Spelling { choice: Choice, parts: List<Text> }

// Finds variants by their names.
pub type Directory { variants: List<Variant>, in_use: List<OptionId>, spellings: List<Spelling> }

pub fn Directory.new(options: Options) -> Directory {
  spellings = options.choices.flat_map(choice => {
    texts = Set.of([choice.name, options.label([choice.id])]).keys()
    texts.map(text => Spelling { choice, parts: parts_of(text) })
  })

  Directory { variants: options.variants(), in_use: options.in_use().map(it => it.id), spellings }
}

// Returns each variant that a name could mean, with its choices in any order.
pub fn Directory.find(self, name: Str) -> List<Variant> {
  if @in_use.is_empty() and names.key(name) == names.key(options.everything) { return @variants }
  readings = @read(parts_of(name), @in_use)
  @variants.filter(variant => readings.any(reading => is_same(reading, variant)))
}

// Returns every way to read the parts as one choice from each of the `wanted` options.
fn Directory.read(self, parts: [Text], wanted: [OptionId]) -> List<Scope> {
  if parts.is_empty() and wanted.is_empty() { return [[]] }
  var readings = List<Scope>()
  for spelling in @spellings {
    if not wanted.has(spelling.choice.option) { continue }
    rest = parts.strip_prefix(spelling.parts) else continue
    for reading in @read(rest, wanted.filter(id => id != spelling.choice.option)) {
      readings.push(reading + [spelling.choice.id])
    }
  }

  readings
}

fn parts_of(name: Str) -> List<Text> { name.split_text("·").list().map(part => names.key(part)) }
