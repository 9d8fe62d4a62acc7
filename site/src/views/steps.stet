import icons { Icon }
import widgets/tabs
import ../editor
import ../navigation { Step }

pub view StepTabs() {
  <tabs.Tabs
    id="steps"
    class="steps"
    aria-label="Steps"
    items={Step.all}
    selected={navigation.step}
    on.select={navigation.go_to(value)}
  >
    view label(step) {
      <span class="step-number" aria-hidden="true">"{Int(step) + 1}"</span>
      <span class="step-name">{step.label}</span>
      if step == :problems and editor.problem_count > 0 {
        <span class="problem-count tone-wrong">"{editor.problem_count}"</span>
      }
    }
  </tabs.Tabs>
}

pub view NextStep() {
  next = Step.all.get(Int(navigation.step) + 1) else return

  <button class="primary next" on.click={advance_to(next)}>
    "Next: {next.label}" <Icon name={icons.arrow_right}/>
  </button>
}

fn advance_to(step: Step) {
  navigation.go_to(step)
  Window.focus("top")
}
