// The browser's own slider, made safe to scroll over. Chromium moves a slider as soon as a finger
// lands on it, even one that goes on to scroll the page. So that first move counts only once the
// finger has slid further or been lifted.

type Finger = settled | landing | landed(Int)

pub view Slider(position: Int, on.slide: Int, ...input) {
  var finger = Finger.settled
  live thumb = if @finger is :landed(at) { at } else { position }

  fn settle(at: Int) {
    @finger = :settled
    on.slide(at)
  }

  <input
    type="range"
    value={@thumb}
    on.pointerdown={if event.touch or event.pen { @finger = :landing }}
    on.input={if @finger == :landing { @finger = :landed(value) } else { settle(value) }}
    on.pointerup={if @finger is :landed(at) { settle(at) } else { @finger = :settled }}
    on.pointercancel={@finger = :settled}
    ...
  />
}
