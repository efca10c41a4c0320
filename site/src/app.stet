import ./state
import ./views/day_chart { DayChart }
import ./views/flow_map { FlowMap }
import ./views/verdict { Verdict }

view Page() {
  <div class="page">
    <header class="top-bar"><h1>{state.sheet.title}</h1></header>
    <main>
      <div class="answers"><Verdict/></div>
      <FlowMap/>
      <DayChart/>
    </main>
  </div>
}
