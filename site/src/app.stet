// The page: a canvas that fills the window.
import browser
import ./session

view Page() {
  <main>
    <canvas
      role="img"
      aria-label="A Penrose tiling, growing."
      on.mount={session.show_on(element)}
    ></canvas>
    if session.has_gpu == false { <p>"This page needs WebGPU."</p> }
  </main>
}
