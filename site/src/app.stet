import site
import widgets/shortcuts
import widgets/tabs

import ./state/playback
import ./state/study
import ./text/topic { Topic }
import ./views/census_panel { CensusPanel }
import ./views/compare_panel { ComparePanel }
import ./views/compose_panel { ComposeButtons, ComposePanel }
import ./views/form_fields { FormFields }
import ./views/guide { Guide }
import ./views/reduce_panel { ReducePanel }
import ./views/stage { CensusStage, CompareStage, ComposeStage, ReduceStage }
import ./views/stray_clicks { GuardedMain }

// The built page works from any folder.
const config = site.Config { base: "./" }

type Shortcut = back | next | play

const commands: List<shortcuts.Command<Shortcut>> = [
  shortcuts.Command { id: Shortcut.back, label: "Back", keys: "left" },
  shortcuts.Command { id: Shortcut.next, label: "Next", keys: "right" },
  shortcuts.Command { id: Shortcut.play, label: "Play or pause", keys: "p" },
]

view Page() {
  var listener = shortcuts.Listener()

  fn press(event: KeyEvent) {
    shortcut = @listener.press(event, commands) else return
    match shortcut {
      :back => playback.hop_by(-1)
      :next => playback.hop_by(1)
      :play => playback.play_or_pause()
    }
  }

  <GuardedMain class="page" on.keydown={press(event)}>
    // The tabs have their own use for the arrow keys.
    <header on.keydown={if event.key.starts_with("Arrow") { event.stop_propagation() }}>
      <hgroup>
        <h1>"Reducing a Quadratic Form"</h1>
        <p>"Shift and flip a form until its root hops into the golden tile."</p>
      </hgroup>
      <tabs.Tabs
        id="topics"
        aria-label="Topics"
        items={Topic.all}
        selected={study.topic}
        on.select={study.open(value)}
      >
        view label(topic) { {topic.label} }
      </tabs.Tabs>
    </header>
    <tabs.Panel id="topics" class="workspace">
      <div class="panel stack">
        if study.topic is :compose { <ComposeButtons/> }
        <FormFields name="f" input={study.f_input} on.enter={study.enter_f(value)}/>
        match study.topic {
          :reduce => <ReducePanel/>
          :compare => <ComparePanel/>
          :compose => <ComposePanel/>
          :census => <CensusPanel/>
        }
      </div>
      <div class="stage stack">
        match study.topic {
          :reduce => <ReduceStage/>
          :compare => <CompareStage/>
          :compose => <ComposeStage/>
          :census => <CensusStage/>
        }
      </div>
    </tabs.Panel>
    <Guide/>
  </GuardedMain>
}
