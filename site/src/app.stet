import widgets/tooltips
import ./views/lettering { Lettering }
import ./views/side { LemonControls, TapedPicture }
import ./views/stage { Stage }
import ./views/tray { Tray }

view Page() {
  <div class="kitchen light">
    <header>
      <h1><Lettering words="The Leaning Pink Tower"/></h1>
    </header>
    <main>
      <TapedPicture/>
      <Stage/>
      <Tray/>
      <LemonControls/>
    </main>
    <tooltips.Tooltips/>
  </div>
}
