// How one of a variant's values is summed up in a few words, wherever it's shown.
import ./answers { Answer }
import ./draft { Draft }
import ./problems { Problem }
import ./rows { Row }
import ./scopes
import ./values { Field, breach_of }

pub table Tone | label: Str {
  everything   | "For everything"
  shared       | "For a group"
  own          | "Its own"
  competing    | "Competing"
  wrong        | "Wrong"
  missing      | "Missing"
  withdrawn    | "Not offered"
}

pub data Cell { text: Text, note: Text = "", tone: Tone, has_extra: Bool = false }

pub const not_offered = Cell { text: "Not offered", tone: :withdrawn }

// A withdrawn variant has values too, and its open questions can stop a removal.
pub fn cell_of(draft: Draft, found: [Problem], row: Row, field: Field) -> Cell {
  match row.outcome(field) {
    :missing => Cell { text: "No {field.name}", tone: :missing }
    :unreadable(bad) => Cell { text: bad[0].text, note: "not valid", tone: :wrong }
    :out_of_range(sum, _) => Cell {
      text: field.write(sum),
      note: breach_of(sum).label,
      tone: :wrong,
      has_extra: true,
    }
    :competing(rivals) => Cell {
      text: "Competing",
      note: sources(draft, rivals).join(" or "),
      tone: :competing,
    }
    :settled(code) if field == :barcode and found.any(it => it.cause == :shared_barcode(code)) => {
      Cell { text: field.write(code), note: "repeated", tone: :wrong }
    }
    :settled(value) => settled_cell(draft, row, field, field.write(value))
  }
}

// The tone is the full value's, and the note goes on to the extras, as in "for GG + Navy − Long".
fn settled_cell(draft: Draft, row: Row, field: Field, text: Str) -> Cell {
  standing = draft.answers.standing(field, row.variant)
  var cell = full_cell(draft, row, standing.filter(answer => not answer.is_extra()), text)
  for extra in standing.filter(answer => answer.is_extra()) {
    is_own = scopes.is_same(extra.scope, row.variant)
    sign = if extra.adds() is some(amount) and amount < 0 { "−" } else { "+" }
    cell.note += " {sign} {if is_own { "its own" } else { draft.options.label(extra.scope) }}"
    cell.has_extra = true
  }

  cell
}

fn full_cell(draft: Draft, row: Row, full: [Answer], text: Str) -> Cell {
  if scopes.is_same(full[0].scope, row.variant) {
    return Cell { text, note: "its own", tone: :own }
  }

  if full[0].scope.is_empty() {
    return Cell { text, note: "for everything", tone: :everything }
  }

  Cell { text, note: "for {sources(draft, full).join(" and ")}", tone: :shared }
}

fn sources(draft: Draft, answers: [Answer]) -> List<Text> {
  answers.map(answer => draft.options.label(answer.scope))
}
