// The whole processional, with the controls that fit it to the walk and take it to the wedding.
import ../state/proposals
import ./keepsakes { Keepsakes }
import ./walk { Timetable, WalkField }

pub view Ceremony() {
  piece = proposals.processional else return

  <section class="stack" id="processional">
    <hgroup>
      <h2>"The processional"</h2>
      <p>"The whole piece, made from the chosen pairing and fitted to the walk."</p>
    </hgroup>
    <div class="sheet">
      <div class="stack plans">
        <WalkField/>
        <Timetable piece={piece}/>
        <Keepsakes piece={piece}/>
      </div>
    </div>
  </section>
}
