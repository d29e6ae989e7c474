// The paper that one drawing lies on.
import ../drawing/camera { Camera, sheet_height, sheet_width }

const glide_ms = 800.0

pub view Sheet(zoom: F64, children: view(), ...svg) {
  <svg viewBox="{-sheet_width / 2.0} {-sheet_height / 2.0} {sheet_width} {sheet_height}" ...>
    <g transform="scale({zoom})">children()</g>
  </svg>
}

// A sheet on which the drawing glides to its new place whenever the camera changes.
pub view GlidingSheet(camera: Camera, start: Camera, content: view(Camera), ...svg) {
  var shown = start

  task glide {
    restart on camera

    from = @shown
    if from == camera or Window.matches_media("(prefers-reduced-motion: reduce)") {
      @shown = camera
      return
    }

    began = await Window.next_frame()
    loop {
      share = (await Window.next_frame() - began) / glide_ms
      if share >= 1.0 { break }
      @shown = from.blend(camera, share * share * (3.0 - 2.0 * share))
    }

    @shown = camera
  }

  <Sheet zoom={@shown.zoom} ...>content(@shown)</Sheet>
}
