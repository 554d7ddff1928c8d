import widgets/tabs

import ./state/study { Topic }
import ./views/census_panel { CensusPanel }
import ./views/compare_panel { ComparePanel }
import ./views/form_fields { FormFields }
import ./views/reduce_panel { ReducePanel }
import ./views/stage { CensusStage, CompareStage, ReduceStage }

view Page() {
  <main>
    <header>
      <hgroup>
        <h1>"Reducing a Quadratic Form"</h1>
        <p>"Shift and flip a form until its root hops into the golden tile."</p>
      </hgroup>
      <tabs.Tabs
        id="topics"
        aria-label="Topics"
        items={Topic.all}
        selected={study.topic}
        on.select={study.open(value)}
      >
        view label(topic) { {topic.label} }
      </tabs.Tabs>
    </header>
    <tabs.Panel id="topics" class="workspace">
      <div class="panel stack">
        <FormFields name="f" entry={study.first_entry} on.enter={study.enter_first(value)}/>
        match study.topic {
          :reduce => <ReducePanel/>
          :compare => <ComparePanel/>
          :census => <CensusPanel/>
        }
      </div>
      <div class="stage stack">
        match study.topic {
          :reduce => <ReduceStage/>
          :compare => <CompareStage/>
          :census => <CensusStage/>
        }
      </div>
    </tabs.Panel>
  </main>
}
