import widgets/tooltips
import ./views/choices { Choices }
import ./views/controls { Masthead }
import ./views/details { Details }
import ./views/findings { Findings }
import ./views/history { History }
import ./views/plot { Plot }
import ./views/profile { Profile }
import ./views/ranking { Ranking }
import ./views/refusal_notice { RefusalNotice }

view Page() {
  <div class="page">
    <Masthead/>
    <main>
      <RefusalNotice/>
      <Findings/>
      <div class="explorer">
        <Choices/>
        <Plot/>
        <Ranking/>
      </div>
      <Details/>
    </main>
    <Profile/>
    <History/>
    <tooltips.Tooltips/>
  </div>
}
