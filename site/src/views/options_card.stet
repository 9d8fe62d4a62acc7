import icons { Icon }
import unicode
import extra/sortable { Sortable }
import ../editor
import ./option_editor { OptionEditor }
import ./refused_removal { RefusedRemoval }

const suggestions: List<Text> = ["Size", "Color", "Voltage", "Material"]

pub view OptionsCard() {
  <section class="panel" tabindex="-1">
    <hgroup>
      <h2>"How does it vary?"</h2>
      <p>"Rename or drag anything. Each value stays with its variant."</p>
    </hgroup>
    if editor.options.all.is_empty() {
      <p class="muted">"With no options, this is sold as a single product."</p>
    } else {
      <Sortable
        class="options"
        items={editor.options.all}
        id={option => option.id}
        name={option => option.name}
        label="Options"
        by_handle_only={true}
        on.move={editor.rearrange(:move_option(value.id, value.before))}
      >
        view row(option) { <OptionEditor option={option}/> }
      </Sortable>
    }
    <RefusedRemoval/>
    <NewOption/>
  </section>
}

view NewOption() {
  var name = ""
  live unused = suggestions.filter(suggestion => {
    not editor.options.all.any(option => unicode.equals_no_case(option.name, suggestion))
  })

  <form class="row" on.submit={if add_option(@name) { @name = "" }}>
    <input aria-label="New option" placeholder="Another option" value={edit @name}/>
    <button disabled={@name.is_blank()}>"Add option"</button>
    for suggestion in @unused {
      <button
        type="button"
        class="ghost"
        aria-label="Add {suggestion}"
        on.click={_ = add_option(suggestion)}
      >
        <Icon name={icons.plus}/>{suggestion}
      </button>
    }
  </form>
}

fn add_option(name: Str) -> Bool {
  editor.attempt(it => Window.focus("new-choice-{Int(it.options.add_option(name))}"))
}
