import icons { Icon }
import widgets/dialog
import widgets/tooltips
import ./commands
import ./game
import ./homemade
import ./progress
import ./rules/our_pictures { pictures }
import ./rules/pages { our_pages }
import ./sharing { BrowserCopier, Copier }
import ./sound
import ./views/arrival { Arrival }
import ./views/help { Help }
import ./views/lettering { Lettering }
import ./views/side { LemonControls, TapedPicture }
import ./views/stage { Stage }
import ./views/tray { Tray }

with Copier = BrowserCopier {}

// A picture is only ever taken down after a yes.
claim before homemade.take_down(_) { dialog.confirm returned true }

view Page() {
  <div
    class="kitchen light"
    on.pointerdown={if not event.touch { sound.wake() }}
    on.pointerup={sound.wake()}
    on.keyup={sound.wake()}
    on.keydown={commands.press(event)}
  >
    <header>
      <h1><Lettering words="The Leaning Pink Tower"/></h1>
      <OurPageButtons/>
      <button
        class="icon"
        aria-label={if progress.is_muted { "Turn sound on" } else { "Turn sound off" }}
        on.click={
          progress.toggle_sound()
          sound.wake()
        }
      >
        <Icon name={if progress.is_muted { icons.volume_x } else { icons.volume_2 }}/>
      </button>
      <Help/>
    </header>
    <AlbumPageButtons/>
    <main>
      <TapedPicture/>
      <Stage/>
      <Tray/>
      <LemonControls/>
    </main>
    <Arrival/>
    <dialog.ConfirmDialog/>
    <tooltips.Tooltips/>
  </div>
}

view OurPageButtons() {
  <nav class="album" aria-label="Pictures">
    for i, page in our_pages {
      <PageButton page={page} name={page.picture.title} number={i + 1}/>
    }
  </nav>
}

// These carry on from our numbers, which also tell apart two that have the same title.
view AlbumPageButtons() {
  if not homemade.pages.is_empty() {
    <nav class="album homemade" aria-label="Homemade pictures">
      for i, page in homemade.pages {
        number = pictures.size + i + 1
        <PageButton page={page} name="{page.picture.title}, picture {number}" number={number}/>
      }
    </nav>
  }
}

view PageButton(page: pages.Page, name: Str, number: Int) {
  is_solved = progress.is_solved(page.id)

  <button
    aria-label="{name}{if is_solved { ", solved" } else { "" }}"
    aria-current={page.id == game.page.id}
    data-tip={page.picture.title}
    class.solved={is_solved}
    on.click={game.turn_to(page)}
  >
    if page.picture.is_blank() { <Icon name={icons.pencil}/> } else { "{number}" }
  </button>
}
