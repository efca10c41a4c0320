import ./state
import ./views/day_chart { DayChart }
import ./views/flow_map { FlowMap }
import ./views/line_items { LineItems }
import ./views/team_bill { TeamBill }
import ./views/verdict { Verdict }

view Page() {
  <div class="page">
    <header class="top-bar"><h1>{state.sheet.title}</h1></header>
    <main>
      <div class="answers"><Verdict/></div>
      <FlowMap/>
      <DayChart/>
      <TeamBill/>
      <LineItems/>
    </main>
  </div>
}
