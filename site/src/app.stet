import widgets/shortcuts
import widgets/tabs
import widgets/toasts
import widgets/tooltips
import ./editor
import ./navigation
import ./typing
import ./views/answers_card { AnswersCard }
import ./views/options_card { OptionsCard }
import ./views/preview { Preview }
import ./views/problem_list { ProblemList }
import ./views/product_card { ProductCard }
import ./views/split_question { SplitQuestion }
import ./views/steps { NextStep, StepTabs }
import ./views/top_bar { TopBar }
import ./views/variant_grid { VariantGrid }
import ./views/variant_map { VariantMap }
import ./views/variant_sheet { VariantSheet }

type Shortcut = undo | redo

const commands: List<shortcuts.Command<Shortcut>> = [
  shortcuts.Command { id: Shortcut.undo, label: "Undo", keys: "mod+z" },
  shortcuts.Command { id: Shortcut.redo, label: "Redo", keys: "mod+shift+z" },
]

task look_after_entries {
  typing.bridge_pauses()
  loop {
    // A phone's browser may send only the second of these.
    await Window.wait_for(["beforeunload", "pagehide"])
    typing.finish()
  }
}

view Page() {
  var listener = shortcuts.Listener()

  <div on.keydown={if @listener.press(event, commands) is some(shortcut) { run(shortcut) }}>
    <TopBar/>
    <main>
      <header>
        <hgroup>
          <h1 id="top" tabindex="-1">"List a product"</h1>
          <p>"Answer once for everything, then add only the exceptions."</p>
        </hgroup>
        <StepTabs/>
      </header>
      if editor.is_unreadable {
        <p class="alert warning" role="alert">
          "The listing that was saved here couldn't be read, so this is a sample."
        </p>
      }
      <tabs.Panel id="steps"><CurrentStep/></tabs.Panel>
    </main>
    <VariantSheet/>
    <toasts.ToastList/>
    <tooltips.Tooltips/>
  </div>
}

view CurrentStep() {
  match navigation.step {
    :options => <BesideMap><ProductCard/><OptionsCard/><SplitQuestion/></BesideMap>
    :answers => <BesideMap><AnswersCard/></BesideMap>
    :variants => <div class="stack"><VariantGrid/><NextStep/></div>
    :problems => <BesideMap><ProblemList/></BesideMap>
    :preview => <Preview/>
  }
}

view BesideMap(children: view()) {
  <div class="beside-map">
    <div class="stack">
      children()
      <NextStep/>
    </div>
    <VariantMap/>
  </div>
}

fn run(shortcut: Shortcut) {
  match shortcut {
    :undo => editor.undo_change()
    :redo => editor.redo_change()
  }
}
