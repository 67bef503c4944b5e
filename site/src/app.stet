// A running order for a manga weekly.
import ./desk
import ./views/plan { PagePlan }

view Page() {
  <div class="app">
    <header class="masthead">
      <h1>"Running Order"</h1>
    </header>
    <main class="stage">
      <PagePlan issue={desk.issue}/>
    </main>
  </div>
}
