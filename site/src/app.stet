import widgets/tabs
import widgets/toasts
import ./state/steps { Step }
import ./views/brushing { Brushing }
import ./views/cutting { Cutting }
import ./views/keys
import ./views/seams { Seams }
import ./views/trotting { Trotting }

view Page() {
  <div class="page" on.keydown={if steps.current == :brush { keys.press(event) }}>
    <header id="masthead" class="masthead">
      <hgroup>
        <h1>"Stripes for the Zebra Suit"</h1>
        <p>"The escape drill is today, and you're the zebra."</p>
      </hgroup>
      <tabs.Tabs
        id="steps"
        aria-label="Steps"
        items={Step.all}
        selected={steps.current}
        on.select={steps.go_to(value)}
      >
        view label(step) {
          <span class="numeral" aria-hidden="true">"{Int(step) + 1}"</span>{step.label}
        }
      </tabs.Tabs>
    </header>
    <main>
      <tabs.Panel id="steps">
        match steps.current {
          :brush => <Brushing/>
          :seams => <Seams/>
          :trot => <Trotting/>
          :cut => <Cutting/>
        }
      </tabs.Panel>
    </main>
    <toasts.ToastList/>
  </div>
}
