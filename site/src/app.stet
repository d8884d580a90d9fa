import ./drawings/paper { Lineup, Paper }
import ./rules/dial { Dial }

view Page() {
  <div>
    <div class="awning"></div>
    <div class="shop">
      <header class="sign">
        <h1>"Name That Slice"</h1>
        <p class="muted wide-only">"How many thicknesses can you hold in your head?"</p>
      </header>
      <main>
        <Paper description="Every setting, side by side">
          <Lineup dial={Dial.house(9)} cue={none}/>
        </Paper>
      </main>
    </div>
  </div>
}
