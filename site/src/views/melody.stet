// A family's tune on its own staff, with a padlock under each note.
import ../engraving/pieces { Staff }
import ../engraving/symbols { Height, Symbol }
import ../engraving/systems
import ../matching/part { Part, Placement }
import ../music/key { Key }
import ../music/tune { Tune }
import ../state/screen
import ./staff { NoteSymbol, StaffLines }

// `on.pick` and `on.lock` send the index of a note. The drawing is only for the eye and the
// pointer, since the editor round it has keys for both, and says which note is chosen.
pub view Melody(tune: Tune, selected: Int, is_heard: Bool, on.pick: Int, on.lock: Int) {
  live written = Staff.of(Part(tune, Placement {}), :treble, Key.simplest(tune.pitches()))
  live lines = systems.lay_out([@written], screen.editor_width)

  Height { above, below } = symbols.uniform_height(@written)

  for system in @lines {
    <svg viewBox="0 {-above} {system.right} {above + below + 16.0}" aria-hidden="true">
      <StaffLines staff={@written} system={system}/>
      for symbol in symbols.place(@written, system) key symbol.piece.start {
        note = symbol.piece.note
        <g class="note" class.selected={note.index == selected} data-note={note.index + 1}>
          <g class="body" role="presentation" on.click={on.pick(note.index)}>
            <rect
              x={symbol.x - 9.0}
              y={4.0 - above}
              width="18"
              height={above + below - 6.0}
              rx="5"
            />
            <NoteSymbol symbol={symbol} system={system} is_heard={is_heard}/>
          </g>
          if symbol.piece.is_first() and note.pitch is not none {
            <Padlock
              x={symbol.x}
              y={below + 6.0}
              is_locked={note.is_locked}
              on.click={on.lock(note.index)}
            />
          }
        </g>
      }
    </svg>
  }
}

view Padlock(x: F64, y: F64, is_locked: Bool, on.click) {
  <g
    class="padlock"
    role="presentation"
    class.locked={is_locked}
    transform="translate({x} {y})"
    on.click={on.click()}
  >
    <title>
      if is_locked { "Unlock" } else { "Lock" }
    </title>
    <rect x="-9" y="-8" width="18" height="18"/>
    <path class="case" d="M-3.8-1h7.6v6h-7.6Z"/>
    <path
      d={
        if is_locked {
          "M-2.3-1v-2a2.3 2.3 0 0 1 4.6 0v2"
        } else {
          "M-2.3-1v-3a2.3 2.3 0 0 1 4.6 0"
        }
      }
    />
  </g>
}
