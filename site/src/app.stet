import icons { Icon }
import widgets/tooltips
import ./commands
import ./game
import ./progress
import ./sound
import ./views/help { Help }
import ./views/lettering { Lettering }
import ./views/side { LemonControls, TapedPicture }
import ./views/stage { Stage }
import ./views/tray { Tray }

view Page() {
  <div
    class="kitchen light"
    on.pointerdown={if not event.touch { sound.wake() }}
    on.pointerup={sound.wake()}
    on.keyup={sound.wake()}
    on.keydown={commands.press(event)}
  >
    <header>
      <h1><Lettering words="The Leaning Pink Tower"/></h1>
      <Album/>
      <button
        class="icon"
        aria-label={if progress.is_muted { "Turn sound on" } else { "Turn sound off" }}
        on.click={
          progress.toggle_sound()
          sound.wake()
        }
      >
        <Icon name={if progress.is_muted { icons.volume_x } else { icons.volume_2 }}/>
      </button>
      <Help/>
    </header>
    <main>
      <TapedPicture/>
      <Stage/>
      <Tray/>
      <LemonControls/>
    </main>
    <tooltips.Tooltips/>
  </div>
}

view Album() {
  <nav class="album" aria-label="Pictures">
    for i, page in game.pages {
      picture = page.picture
      is_solved = progress.is_solved(page.id)
      <button
        aria-label="{picture.title}{if is_solved { ", solved" } else { "" }}"
        aria-current={page.id == game.page.id}
        data-tip={picture.title}
        class.solved={is_solved}
        on.click={game.turn_to(page)}
      >
        if picture.is_blank() { <Icon name={icons.pencil}/> } else { "{i + 1}" }
      </button>
    }
  </nav>
}
