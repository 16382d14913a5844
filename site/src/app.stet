import browser
import ./art/lemon
import ./art/scene
import ./art/sheet
import ./rules/album { pictures }
import ./rules/run { Run }

var page = 0
var run = Run(pictures[0].solution)

fn show(index: Int) {
  @page = index
  @run = Run(pictures[index].solution)
}

fn animate(canvas: HTMLCanvasElement) {
  loop {
    _ = await Window.next_frame()
    @run.step(10)
    frame = scene.frame(pictures[@page])
    sheet.paint(canvas, frame, pen => {
      scene.draw(pen, @run, frame.top, 1.0)
      lemon.draw(pen, @run, true, frame.top)
    })
  }
}

// For now, the page plays each picture's solution.
view Page() {
  <main>
    <canvas
      role="img"
      aria-label="The tower"
      style.width="800px"
      style.height="600px"
      on.mount={await animate(element)}
    ></canvas>
    for i, picture in pictures key i { <button on.click={show(i)}>{picture.title}</button> }
  </main>
}
