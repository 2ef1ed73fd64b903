// The whole processional, with the controls that fit it to the walk and take it to the wedding.
import widgets/tabs
import ../engraving/edition { Edition }
import ../state/paper
import ../state/player
import ../state/proposals
import ../state/screen
import ./keepsakes { Keepsakes }
import ./move { MoveField }
import ./sheet_music { SheetMusic }
import ./transport { HearButton }
import ./walk { Timetable, WalkField }

var shown = Edition.full

pub view Ceremony() {
  (some(pairing), some(piece)) = (proposals.pairing, proposals.processional) else return

  <section class="stack" id="processional">
    <hgroup>
      <h2>"The processional"</h2>
      <p>"The whole piece, made from the chosen pairing and fitted to the walk."</p>
    </hgroup>
    <div class="sheet">
      <div class="row listening">
        <HearButton/>
        if player.processional_section is some(section) {
          <span class="muted">
            {section.title}
            if section == :together and piece.times > 1 { ", {player.round} of {piece.times}" }
          </span>
        }
      </div>
      <div class="spread">
        <div class="stack controls">
          <WalkField/>
          if proposals.unmoved is some(unmoved) { <MoveField pairing={pairing} unmoved={unmoved}/> }
          <Timetable piece={piece}/>
          <Keepsakes piece={piece} shown={@shown}/>
        </div>
        <div class="stack">
          <tabs.Tabs
            id="editions"
            class="editions"
            aria-label="Score or part"
            items={Edition.all}
            selected={@shown}
            on.select={
              @shown = value
              paper.choose(:processional)
            }
          >
            view label(item) { {item.title} }
          </tabs.Tabs>
          <tabs.Panel id="editions">
            <SheetMusic pairing={pairing} piece={piece} shown={@shown} width={screen.score_width}/>
          </tabs.Panel>
        </div>
      </div>
    </div>
  </section>
}
