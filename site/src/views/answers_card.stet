import ../editor
import ../navigation
import ../rules/options { OptionId }
import ../rules/scopes { ChoiceId }
import ../rules/values { Field }
import ./answer_field { AnswerField }
import ./swatch { Swatch }

table question(field: Field) -> Str {
  :price   => "What does it cost?"
  :weight  => "What does it weigh, packed?"
  :barcode => "What are its barcodes?"
}

table examples_of_extras(field: Field) -> Str? {
  :price   => "+80 or −5,50"
  :weight  => "+200 g or −0,5 kg"
  :barcode => none
}

pub view AnswersCard() {
  <section class="panel">
    <header>
      <h2>{question(navigation.field)}</h2>
      <div class="segmented" role="group" aria-label="Question">
        for field in Field.all {
          <button aria-pressed={field == navigation.field} on.click={navigation.show_field(field)}>
            {field.label}
          </button>
        }
      </div>
    </header>
    <Levels key={navigation.field} field={navigation.field}/>
  </section>
}

view Levels(field: Field) {
  live in_use = editor.options.in_use()

  <div class="level">
    <h3>"For everything"</h3>
    <div class="fields"><AnswerField field={field} scope={[]}>"Every variant"</AnswerField></div>
  </div>
  for option in @in_use {
    <div class="level">
      <h3>"By {option.name}"</h3>
      <div class="fields">
        for choice in editor.options.choices_of(option.id) {
          <AnswerField field={field} scope={[choice.id]}>
            <Swatch name={choice.name}/>{choice.name}
          </AnswerField>
        }
      </div>
    </div>
  }
  if @in_use.size > 1 { <Combinations field={field}/> }
  <p class="muted">"A narrower answer beats a wider one. Clear an answer to inherit again."</p>
  if examples_of_extras(field) is some(examples) {
    <p class="muted about-extras">
      "Start with + or − to give an extra, as in {examples}. "
      "Extras add up on top of the full {field.name}, whatever else is picked, and never compete. "
      "A full {field.name} that names all of an extra's choices and more already includes it."
    </p>
  }
}

view Combinations(field: Field) {
  live answered = editor.draft.answered_combinations(field)

  <div class="level" tabindex="-1">
    <h3>"By combination"</h3>
    <div class="fields">
      for scope in @answered key scopes.key(scope) {
        <AnswerField field={field} scope={scope}>{editor.options.label(scope)}</AnswerField>
      }
      <NewCombination field={field}/>
    </div>
  </div>
}

view NewCombination(field: Field) {
  // Each option's select has the number of a choice's id, or none for any.
  var picks = Map<OptionId, Int?>()
  var text = ""

  // A pick whose choice has since been undone drops out here.
  live picked =
    editor.options.choices.filter(choice => (@picks.get(choice.option) else none) == Int(choice.id))

  fn add() {
    editor.answer(field, @picked.map(choice => choice.id), @text)
    (@picks, @text) = (Map(), "")
  }

  <form on.submit={add()}>
    for option in editor.options.in_use() {
      pick = @picked.first_where(choice => choice.option == option.id).map(choice => Int(choice.id))
      <select aria-label="Which {option.name}" value={pick} on.change={@picks[option.id] = value}>
        <option value="">"Any {option.name}"</option>
        for choice in editor.options.choices_of(option.id) {
          <option value="{Int(choice.id)}">{choice.name}</option>
        }
      </select>
    }
    <input
      aria-label="{field.label} for the combination"
      placeholder={field.hint}
      value={edit @text}
    />
    <button disabled={@picked.is_empty() or @text.is_blank()}>"Add exception"</button>
  </form>
}
