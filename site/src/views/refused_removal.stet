// What's in the way of a removal that was refused. Each variant leaves the list once it's decided.
import icons { Icon }
import ../editor
import ../navigation
import ../rules/draft { Obstacle }
import ../rules/options { Choice }
import ../rules/scopes { Variant }

pub view RefusedRemoval() {
  refused = navigation.refused else return
  choice = editor.options.choice(refused) else return

  <Refusal choice={choice}/>
}

view Refusal(choice: Choice) {
  live by_variant = editor.draft.obstacles_to(choice.id).group_by(obstacle => obstacle.variant)

  <div class="refusal" id="refusal" role="alert" tabindex="-1">
    <header>
      if @by_variant.is_empty() {
        <p>"Those are all decided. You can try the removal again."</p>
      } else {
        <p>
          <b>"Nothing was removed. "</b>
          "Keeping what was said about {choice.name} would decide "
          "{@by_variant.size.with_noun("variant", "variants")} for you. Pick each one to decide it first."
          if editor.draft.answers.all.any(it => it.is_extra() and it.scope.has(choice.id)) {
            " If its extras can't be added into the other answers, mend those, or give the variant a full value of its own."
          }
        </p>
      }
      <button
        class="ghost icon small"
        aria-label="Dismiss the refusal"
        on.click={navigation.show_refusal(none)}
      >
        <Icon name={icons.x}/>
      </button>
    </header>
    <ul>
      for variant, obstacles in @by_variant key scopes.key(variant) {
        <li><VariantButton variant={variant} obstacles={obstacles}/></li>
      }
    </ul>
  </div>
}

view VariantButton(variant: Variant, obstacles: [Obstacle]) {
  <button on.click={navigation.open_variant(variant)}>
    <b>{editor.options.label(variant)}</b>
    " "
    <span class="muted">{obstacles.map(obstacle => obstacle.field.name).join(", ")}</span>
    if not editor.draft.offers.has(variant) {
      " " <span class="badge">"Not offered"</span>
    }
  </button>
}
