import ../editor
import ../navigation
import ../rules/remarks { remark_on }
import ../rules/scopes { Scope }
import ../rules/values { Field }

// The field for one scope's answer. While it's blank, it shows what the scope inherits.
pub view AnswerField(field: Field, scope: Scope, children: view()) {
  live given = editor.draft.answers.given_for(field, scope)
  live inherited = editor.draft.answers.outcome(field, scope).value()
  live remark = @given.map(answer => remark_on(answer, editor.draft, editor.rows, editor.problems))
  live is_wrong = @remark?.is_wrong else false

  <label class="answer" class.given={@given is not none}>
    <span class="caption">children()</span>
    <input
      aria-label="{field.label} for {editor.options.label(scope)}"
      aria-description={@remark?.text}
      aria-invalid={@is_wrong}
      autocomplete="off"
      placeholder={@inherited.map(value => field.write(value)) else field.hint}
      value={@given?.text else ""}
      on.focus={navigation.shine_on(scope)}
      on.blur={navigation.shine_on([])}
      on.change={
        // The change may remove this field, which then gets no blur.
        navigation.shine_on([])
        editor.answer(field, scope, value)
      }
    />
    <small class.danger={@is_wrong}>{@remark?.text else ""}</small>
  </label>
}
