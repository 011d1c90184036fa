// Reconciles last year's tagged coral colonies with today's dive notes.
must only panic explicitly

import icons { Icon }
import widgets/dialog
import widgets/shortcuts
import widgets/tabs
import widgets/toasts
import ./rules/example
import ./rules/survey { Survey }
import ./session
import ./stages { Stage }
import ./views/commands { HistoryButtons }
import ./views/damage { Damage }
import ./views/every_row { EveryRow }
import ./views/lists { Lists }
import ./views/matches { Matches }
import ./views/method { Method }
import ./views/panel { Panel }
import ./views/search { Search }

view Page() {
  var keys = shortcuts.Listener()

  <main
    class="app"
    on.keydown={if @keys.press(event, commands.all) is some(step) { commands.run(step) }}
  >
    <Masthead/>
    <Damage/>
    <Panel/>
    <Workbench/>
    <dialog.ConfirmDialog/>
    <toasts.ToastList/>
  </main>
}

view Masthead() {
  is_example = example.is_example(session.entered)

  <header class="masthead">
    <hgroup>
      <h1><Icon name={icons.radar}/>"Coral Tag Matcher"</h1>
      <p>"Account for last year's colonies before your last dive."</p>
    </hgroup>
    <div class="row screen-only">
      if is_example { <span class="badge wide-only">"Example"</span> }
      <Method/>
      <HistoryButtons/>
      <button class.primary={is_example} on.click={lists.start_over(Survey {})}>
        if is_example { "Paste your own lists" } else { "New transect" }
      </button>
    </div>
  </header>
}

view Workbench() {
  <tabs.Tabs
    id="stages"
    aria-label="Stages"
    items={Stage.all}
    selected={stages.current}
    on.select={stages.open(value)}
  >
    view label(stage) { {stage.label} }
  </tabs.Tabs>
  <tabs.Panel id="stages">
    match stages.current {
      :lists => <Lists/>
      :matches => <Matches/>
      :route => <Search/>
      :rows => <EveryRow/>
    }
  </tabs.Panel>
}
