// The page: a canvas that fills the window.
import browser
import ./session

view Page() {
  <main>
    <canvas
      role="img"
      aria-label="A Penrose tiling, growing."
      on.mount={session.show_on(element)}
      on.pointermove={session.point(event)}
      on.pointerleave={session.leave()}
      on.click={session.tap(event)}
    ></canvas>
    if session.has_gpu == false { <p>"This page needs WebGPU."</p> }
  </main>
}
