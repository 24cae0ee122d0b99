import icons { Icon }
import widgets/tooltips
import ./desk
import ./phrases { headline }
import ./views/dry_run { DryRun }

view Page() {
  <div class="app">
    <header class="masthead">
      <span class="wordmark"><Icon name={icons.sunset}/>"Sundown"</span>
      <h1>{headline(desk.proposal)}</h1>
    </header>
    <main class="results"><DryRun/></main>
    <tooltips.Tooltips delay={100ms}/>
  </div>
}
