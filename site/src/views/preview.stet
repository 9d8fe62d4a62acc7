import ../editor
import ../navigation
import ../rules/listing
import ./complete_listing { CompleteListing }
import ./storefront { Storefront }

pub view Preview() {
  live ready = listing.ready_items(editor.rows, editor.problems)
  live complete = listing.complete(editor.draft)

  <div class="stack">
    if editor.problem_count > 0 { <Unfinished ready={@ready.size}/> }
    <section class="panel">
      <h2>"What a buyer sees"</h2>
      <Storefront items={@ready}/>
    </section>
    if @complete is some(finished) { <CompleteListing listing={finished}/> }
  </div>
}

view Unfinished(ready: Int) {
  offered = editor.rows.count(row => row.is_offered)

  <section class="panel tone-competing unfinished">
    <header>
      <p>
        <b>"This is still a draft. "</b>
        "Variants that are ready to show: {ready} of the {offered} offered."
      </p>
      <button class="primary" on.click={navigation.go_to(:problems)}>
        "Fix {editor.problem_count.with_noun("problem", "problems")}"
      </button>
    </header>
  </section>
}
