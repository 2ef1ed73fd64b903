// A card for each family, with its name and its tune.
import icons { Icon }
import ../matching/pairing { Side }
import ../state/couple
import ../state/player
import ../state/sharing
import ../wedding/wedding { Family }
import ./buttons { PlayButton }
import ./editor { Editor }
import ./sources { Sources }
import ./terms { Terms }

pub view Families() {
  <section class="stack families">
    <div class="row">
      <hgroup>
        <h2>"The two families"</h2>
        <p>"Enter each tune, and close the padlock under any note that nobody may touch."</p>
      </hgroup>
      <div class="row end">
        <button class="ghost" disabled={not couple.can_undo} on.click={couple.step_back()}>
          <Icon name={icons.undo_2}/>"Undo"
        </button>
        <button class="ghost" disabled={not couple.can_redo} on.click={couple.step_forward()}>
          <Icon name={icons.redo_2}/>"Redo"
        </button>
        <button class="ghost" on.click={sharing.copy_link()}>
          <Icon name={icons.link}/>"Copy a link"
        </button>
      </div>
    </div>
    <div class="cards">
      for side in Side.all { <Card side={side} family={couple.family(side)}/> }
    </div>
  </section>
}

view Card(side: Side, family: Family) {
  <article class="sheet family side-{side.name}" aria-label={couple.name_of(side)}>
    <header>
      <div class="names">
        <input
          class="name"
          aria-label="Name of the {side.name} family"
          placeholder="Family name"
          maxlength="40"
          value={family.name}
          on.input={couple.rename(side, value)}
        />
        <input
          class="title"
          aria-label="Title of the {side.name} tune"
          placeholder="The song’s title"
          maxlength="60"
          value={family.title}
          on.input={couple.retitle(side, value)}
        />
      </div>
      <PlayButton
        class="listen"
        label="Listen"
        disabled={family.tune.is_silent()}
        is_playing={player.soloist == side}
        on.play={player.play_solo(side)}
      />
    </header>
    <Sources side={side} tune={family.tune}/>
    <Editor side={side} tune={family.tune}/>
    <Terms side={side} tune={family.tune}/>
  </article>
}
