import ./matching/search
import ./music/songbook
import ./views/score { Score }

live pairings =
  search.best_pairings(songbook.named("Jasmine Flower").tune, songbook.named("London Bridge").tune)

view Page() {
  <main>
    <h1>"Two Tunes Get Married"</h1>
    if @pairings.first() is some(best) { <Score pairing={best} width={720.0}/> }
  </main>
}
