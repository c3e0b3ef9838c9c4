import icons { Icon }
import widgets/tooltips
import ./views/choices { Choices }
import ./views/details { Details }
import ./views/findings { Findings }
import ./views/plot { Plot }
import ./views/ranking { Ranking }

view Page() {
  <div class="page">
    <header class="masthead">
      <h1><Icon name={icons.wrench}/>"Return Visits"</h1>
    </header>
    <main>
      <Findings/>
      <div class="explorer">
        <Choices/>
        <Plot/>
        <Ranking/>
      </div>
      <Details/>
    </main>
    <tooltips.Tooltips/>
  </div>
}
