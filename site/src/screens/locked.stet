// Stands in for a round that needs the full dial's table.
import ../counter
import ../drawings/slicer { Slicer }
import ../rules/dial { full_dial }

pub view Locked() {
  <div class="sheet locked">
    <div class="picture"><Slicer dial={full_dial} setting={none}/></div>
    <h2 id="heading" tabindex="-1">"The full dial comes first"</h2>
    <p>"This round builds on your table for all nine settings, so call those first."</p>
    <div class="actions">
      <button class="primary" on.click={counter.lead_to(:nine)}>"Learn the nine"</button>
    </div>
  </div>
}
