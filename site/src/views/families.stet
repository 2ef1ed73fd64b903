// A card for each family, with its name and its tune.
import icons { Icon }
import ../matching/pairing { Side }
import ../music/wedding { Family }
import ../state/couple
import ../state/player
import ./editor { Editor }
import ./sources { Sources }
import ./terms { Terms }

pub view Families() {
  <section class="stack families">
    <hgroup>
      <h2>"The two families"</h2>
      <p>"Enter each tune, and close the padlock under any note that nobody may touch."</p>
    </hgroup>
    <div class="cards">
      for side in Side.all { <Card side={side} family={couple.family(side)}/> }
    </div>
  </section>
}

view Card(side: Side, family: Family) {
  <article class="sheet family side-{side.name}" aria-label={couple.name_of(side)}>
    <header>
      <div class="names">
        <input
          class="name"
          aria-label="Name of the {side.name} family"
          placeholder="Family name"
          maxlength="40"
          value={family.name}
          on.input={couple.change(side, it => it.name = copy value)}
        />
        <input
          class="title"
          aria-label="Title of the {side.name} tune"
          placeholder="The song’s title"
          maxlength="60"
          value={family.title}
          on.input={couple.change(side, it => it.title = copy value)}
        />
      </div>
      <Listen side={side} is_silent={family.tune.is_silent()}/>
    </header>
    <Sources side={side} tune={family.tune}/>
    <Editor side={side} tune={family.tune}/>
    <Terms side={side} tune={family.tune}/>
  </article>
}

view Listen(side: Side, is_silent: Bool) {
  is_playing = player.soloist == side

  <button
    class="listen"
    disabled={is_silent}
    on.click={if is_playing { player.stop() } else { player.play_solo(side) }}
  >
    <Icon name={if is_playing { icons.square } else { icons.play }}/>
    if is_playing { "Stop" } else { "Listen" }
  </button>
}
