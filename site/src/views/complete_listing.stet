import browser
import fields
import icons { Icon }
import extra/data_table
import ../editor
import ../rules/document { document_of }
import ../rules/listing { Listing }
import ../rules/scopes
import ../rules/values { Field, Value }

data Line { key: Text, label: Text, price: Value, weight: Value, barcode: Text }
pub Line is fields.Fields

pub view CompleteListing(listing: Listing) {
  live lines = listing.items.map(item => Line {
    key: scopes.key(item.variant),
    label: if item.variant.is_empty() { listing.title } else { editor.options.label(item.variant) },
    price: item.price,
    weight: item.weight,
    barcode: Field.barcode.write(item.barcode),
  })

  live columns = [data_table.column("label", "Variant")]
    + Field.all.map(field => data_table.column(field.name, field.label, numeric: true))
  live table = data_table.table(@lines, line => line.key, @columns)

  <section class="panel complete">
    <header>
      <hgroup>
        <h2>"The complete listing"</h2>
        <p>
          "{listing.items.size.with_noun("variant", "variants")} for sale. Each has one price, and a barcode that no other uses."
        </p>
      </hgroup>
      <button class="primary" on.click={download()}>
        <Icon name={icons.download}/>"Download the listing"
      </button>
    </header>
    <data_table.Table table={@table} label="The complete listing">
      view cell(line, column) {
        match column {
          "price" => "{Field.price.write(line.price)}"
          "weight" => "{Field.weight.write(line.weight)}"
          else => "{@table.cell_text(line, column)}"
        }
      }
    </data_table.Table>
    <data_table.Footer table={@table}/>
  </section>
}

fn download() {
  finished = document_of(editor.draft) else return
  Files.download(File([finished.file_text()], "listing.json"))
}
