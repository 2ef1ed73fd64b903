// The processional as its players read it.
import ../engraving/edition { Edition }
import ../engraving/glyphs
import ../engraving/pieces { Staff }
import ../engraving/symbols { Height, Symbol }
import ../engraving/systems { System }
import ../matching/pairing { Instrument, Pairing, Side }
import ../processional/form { Processional }
import ../processional/section { Section }
import ../state/couple
import ../state/player
import ../state/proposals
import ./score_parts { Brace, InstrumentLabel, Legend, Playhead, Ring, Titles, Voice }
import ./staff { LongRest, NoteSymbol, StaffLines, TieTakenUp }

// The least room above and below a staff's middle line, which holds its clef and a bar number.
const least_above = 38.0
const least_below = 30.0

const label_height = 12.0

// The page scrolls to the line that's being played, until the reader has other ideas.
var is_following = false

task follow_until_disturbed {
  run while player.is_playing_processional

  @is_following = true
  await Window.wait_for(["wheel", "touchmove", "pointerdown", "keydown"])
  @is_following = false
}

pub view SheetMusic(pairing: Pairing, piece: Processional, shown: Edition, width: F64) {
  <div class="sheet-music">
    <header>
      <Titles pairing={pairing}/>
      <p class="edition">"A processional for flute and strings · {shown.title}"</p>
      if piece.moved_by != 0 {
        way = if piece.moved_by > 0 { "up" } else { "down" }
        <p class="moved">"Moved {way} {piece.moved_by.abs().with_noun("semitone", "semitones")}"</p>
      }
      <div class="credits">
        <p class="pace">
          <svg viewBox="-6 -22 13 27" role="img" aria-label="A quarter note">
            <path d="{glyphs.filled_head}M3.9-1V-21H5V-1Z"/>
          </svg>
          " = {proposals.choice.pace}"
        </p>
        <p class="players">
          for instrument in Instrument.all {
            side = pairing.side_on(instrument)
            <span class="side-{side.name}">"{couple.name_of(side)} on {instrument.name}"</span>
          }
        </p>
      </div>
    </header>
    for section in Section.all {
      <Lines
        section={section}
        staves={shown.instruments().map(it => shown.staff(piece, section, it))}
        seats={shown.instruments().map(it => Seat { instrument: it, side: pairing.side_on(it) })}
        first_bar={piece.first_bar(section)}
        times={if section == :together { Int(piece.times) } else { 1 }}
        width={width}
      />
    }
    <Legend class="footnote">
      "A gold ring marks an altered note, which is played as it’s written here."
    </Legend>
  </div>
}

// The instrument that plays a staff, and the family whose tune it has.
data Seat { instrument: Instrument, side: Side }

view Lines(
  section: Section,
  staves: [Staff],
  seats: [Seat],
  first_bar: Int,
  times: Int,
  width: F64,
) {
  live lines = systems.lay_out(staves, width, is_ragged: true)

  <div class="section" data-section={section.name}>
    <h4>
      <span>{section.title}</span>
      if times > 1 { " " <em>"Play {times} times"</em> }
    </h4>
    for system in @lines {
      <Line
        section={section}
        staves={staves}
        seats={seats}
        system={system}
        bar={first_bar + system.from / staves[0].signature.bar()}
        width={width}
      />
    }
  </div>
}

// A staff's place on a line. `y` is the height of its middle line.
data Row { placed: List<Symbol>, y: F64, label_y: F64, bottom: F64 }

fn rows_of(staves: [Staff], system: System, has_labels: Bool) -> List<Row> {
  var rows = List<Row>(), top = 0.0
  for staff in staves {
    placed = symbols.place(staff, system)
    Height { above, below } = symbols.snug_height(placed)
    y = top + max(above, least_above) + (if has_labels { label_height } else { 0.0 })
    top = y + max(below, least_below)
    rows.push(Row { placed, y, label_y: -max(above + 4.0, 27.0), bottom: top })
  }

  rows
}

// `bar` is the number of the bar that it begins in.
view Line(section: Section, staves: [Staff], seats: [Seat], system: System, bar: Int, width: F64) {
  live is_opening = section == :flute and system.from == 0
  live rows = rows_of(staves, system, @is_opening)
  live is_heard = player.processional_section == section and system.from <= player.tick < system.to

  task come_into_sight {
    run while @is_heard and @is_following

    await next_draw()
    Window.scroll_into_view("line-in-play")
  }

  (first, last) = (@rows[0], @rows[@rows.size - 1])

  <svg
    class="line"
    id={if @is_heard { "line-in-play" } else { none }}
    viewBox="0 0 {width} {last.bottom}"
    role="img"
    aria-label="{section.title}, from bar {bar}"
  >
    if @rows.size > 1 { <Brace upper_y={first.y} lower_y={last.y}/> }

    if @is_heard { <Playhead system={system} height={last.bottom}/> }

    // A bar that's too wide for one line goes on to the next.
    <text class="bar-number" y={first.y - 28.0}>
      if staves[0].has_bar_line(system.from) { "{bar}" } else { "({bar})" }
    </text>
    for at, row in @rows key at {
      (staff, seat) = (staves[at], seats[at])
      <Voice side={seat.side} y={row.y}>
        <StaffLines staff={staff} system={system}/>
        if @is_opening {
          <InstrumentLabel side={seat.side} text={seat.instrument.title} x={28.0} y={row.label_y}/>
        }
        for symbol in row.placed key symbol.piece.start {
          <Written staff={staff} symbol={symbol} system={system} is_heard={@is_heard}/>
        }
      </Voice>
    }
  </svg>
}

view Written(staff: Staff, symbol: Symbol, system: System, is_heard: Bool) {
  piece = symbol.piece

  if piece.mark() is some(was) { <Ring staff={staff} symbol={symbol} was={was}/> }
  <TieTakenUp symbol={symbol} system={system}/>
  if piece.silent_bars > 1 {
    <LongRest symbol={symbol} system={system}/>
  } else {
    <NoteSymbol
      symbol={symbol}
      system={system}
      is_heard={is_heard and piece.note.pitch is not none}
    />
  }
}
