import icons { Icon }
import widgets/tabs
import ../navigation { Step }

pub view StepTabs() {
  <tabs.Tabs
    id="steps"
    class="steps"
    aria-label="Steps"
    items={Step.all}
    selected={navigation.step}
    on.select={navigation.go_to(value)}
  >
    view label(step) {
      <span class="step-number" aria-hidden="true">"{Int(step) + 1}"</span>
      {step.label}
    }
  </tabs.Tabs>
}

pub view NextStep() {
  next = Step.all.get(Int(navigation.step) + 1) else return

  <button class="primary next" on.click={advance_to(next)}>
    "Next: {next.label}" <Icon name={icons.arrow_right}/>
  </button>
}

fn advance_to(step: Step) {
  navigation.go_to(step)
  Window.focus("top")
}
