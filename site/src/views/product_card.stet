import unicode
import ../editor
import ../rules/draft { Picture }
import ../rules/names

pub view ProductCard() {
  <section class="panel">
    <h2>"What are you selling?"</h2>
    <div class="pair">
      <TitleField/>
      <label>
        "Picture"
        <select value={editor.draft.picture} on.change={editor.change(it => it.picture = value)}>
          for picture in Picture.all { <option value={picture.name}>{picture.label}</option> }
        </select>
      </label>
    </div>
  </section>
}

pub view TitleField() {
  <label>
    "Title"
    <input
      placeholder="As a buyer would search for it"
      value={editor.draft.title}
      on.change={retitle(value)}
    />
  </label>
}

fn retitle(typed: Str) {
  editor.change(it => it.title = if names.looks_blank(typed) { "" } else { unicode.trim(typed) })
}
