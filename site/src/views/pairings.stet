// The best pairings as a row of tabs, and the chosen one's score beside its tallies.
import icons { Icon }
import widgets/tabs
import ../matching/pairing { Pairing, Side }
import ../music/tune { beats_text }
import ../state/couple
import ../state/paper
import ../state/proposals
import ../state/screen
import ./contour { Contour }
import ./price_list { PriceList }
import ./score { Score }
import ./tally { Tallies }
import ./transport { Transport }

pub view Pairings() {
  <section class="stack" id="pairings">
    <hgroup>
      <h2>"The proposals"</h2>
      <p>"The best ways to play them together, with the lowest cost first."</p>
    </hgroup>
    if proposals.pairing is some(pairing) {
      <PairingCards/>
      <tabs.Panel id="proposals" class="sheet">
        <Transport/>
        <div class="spread">
          <div class="stack">
            <Score pairing={pairing} width={screen.score_width}/>
            <div class="row">
              <button on.click={paper.print(:pairing)}>
                <Icon name={icons.printer}/>"Print the score"
              </button>
            </div>
          </div>
          <Tallies pairing={pairing}/>
        </div>
      </tabs.Panel>
      <PriceList/>
    } else if couple.first_tune.is_silent() or couple.second_tune.is_silent() {
      <p class="empty">
        "It takes two. Give each family a few notes, and the proposals will appear here."
      </p>
    } else {
      <p class="empty">
        "These two tunes can’t sound together for long enough. "
        "Try longer tunes, fewer rests, the same pickup (“Before the first bar”), "
        "or letting one slow down."
      </p>
    }
  </section>
}

view PairingCards() {
  <tabs.Tabs
    id="proposals"
    class="pairing-cards"
    aria-label="Pairings"
    items={List.filled_by(proposals.pairings.size, index => Int(index))}
    selected={proposals.pairing_index}
    on.select={proposals.choose(value)}
  >
    view label(index) {
      if proposals.pairings.get(index) is some(found) {
        <Summary pairing={found} rank={index + 1}/>
      }
    }
  </tabs.Tabs>
}

view Summary(pairing: Pairing, rank: Int) {
  costs = pairing.costs()

  <span class="heading">
    <span>"No. {rank}"</span><b class="total">"Cost {pairing.total()}"</b>
  </span>
  <Contour pairing={pairing}/>
  <span class="idea">{idea_of(pairing)}</span>
  <span class="cost side-first"><span>{couple.name_of(:first)}</span><b>"{costs.first}"</b></span>
  <span class="cost side-second">
    <span>{couple.name_of(:second)}</span><b>"{costs.second}"</b>
  </span>
  <span class="cost"><span>"Between them"</span><b>"{costs.clashes + costs.strays}"</b></span>
}

fn idea_of(pairing: Pairing) -> Text {
  wait = max(pairing.first.placement.start, pairing.second.placement.start)
  leader = couple.name_of(if pairing.first.placement.start == 0 { :first } else { :second })
  entry = if wait == 0 { "Side by side" } else { "{leader} lead by {beats_text(wait)}" }
  slow = Side.all.first_where(side => pairing.part(side).placement.is_slow) else return entry
  "{entry}, with {couple.name_of(slow)} at half speed"
}
