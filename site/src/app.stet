// Reconciles last year's tagged coral colonies with today's dive notes.
import icons { Icon }
import ./views/matches { Matches }
import ./views/panel { Panel }

view Page() {
  <main class="app">
    <Masthead/>
    <Panel/>
    <Matches/>
  </main>
}

view Masthead() {
  <header class="masthead">
    <hgroup>
      <h1><Icon name={icons.radar}/>"Coral Tag Matcher"</h1>
      <p>"Account for last year's colonies before your last dive."</p>
    </hgroup>
  </header>
}
