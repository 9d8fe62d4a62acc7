// The product's page, as a buyer would see it.
import ../editor
import ../rules/buying
import ../rules/colors { Color, color_in }
import ../rules/listing { Item }
import ../rules/options { Choice, Option }
import ../rules/scopes { Scope }
import ../rules/values { Field }
import ./pictures { BarcodePicture, ProductPicture }
import ./swatch { Swatch }

pub view Storefront(items: [Item]) {
  var wanted: Scope = []

  // An Undo can take away what was picked.
  live picks = if buying.is_on_sale(items, @wanted) { @wanted } else { Scope() }
  live matching = buying.matching(items, @picks)
  live pictured = @matching.first().map(item => editor.options.label(item.variant)) else ""

  <article class="storefront">
    <ProductPicture picture={editor.draft.picture} color={color_in(@pictured) else Color.beige}/>
    <div class="details">
      <h3>
        if editor.lacks_title { "Untitled product" } else { {editor.draft.title} }
      </h3>
      <p class="asking-price" role="status">
        {buying.price_range(@matching) else "Nothing to buy yet"}
      </p>
      if not items.is_empty() {
        for option in editor.options.in_use() {
          <Picker option={option} items={items} picks={@picks} on.pick={@wanted = value}/>
        }
        <Selection matching={@matching}/>
      }
    </div>
  </article>
}

view Picker(option: Option, items: [Item], picks: Scope, on.pick: Scope) {
  live choices =
    editor.options.choices_of(option.id).filter(it => buying.is_on_sale(items, [it.id]))
  live other_picks = picks.filter(id => not @choices.any(choice => choice.id == id))

  fn toggle(choice: Choice) {
    on.pick(if picks.has(choice.id) { @other_picks } else { buying.pick(items, picks, choice.id) })
  }

  <div class="picker" role="group" aria-label={option.name}>
    <span>{option.name}</span>
    for choice in @choices {
      clashes = not buying.is_on_sale(items, @other_picks + [choice.id])
      <button
        aria-pressed={picks.has(choice.id)}
        class.clashes={clashes}
        data-tip={if clashes { "Not sold with your other picks" } else { none }}
        on.click={toggle(choice)}
      >
        <Swatch name={choice.name}/>{choice.name}
      </button>
    }
  </div>
}

view Selection(matching: [Item]) {
  <div class="selection">
    if matching is [item] {
      <p>
        if not item.variant.is_empty() { <b>{editor.options.label(item.variant)}</b> " " }
        <span class="muted">"Ships at {Field.weight.write(item.weight)}"</span>
      </p>
      <BarcodePicture code={item.barcode}/>
    } else {
      <p class="muted">"{matching.size} variants to choose from"</p>
    }
  </div>
}
