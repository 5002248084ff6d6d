// Puts the studio's pixels on a canvas, to be shown or downloaded.
import browser
import widgets/toasts
import ./cells { sheet_height, sheet_width }
import ./picture { Patch }

pub fn paste(pen: CanvasRenderingContext2D, patches: [Patch]) {
  for patch in patches {
    image = ImageData(Uint8ClampedArray(patch.pixels), patch.bounds.width())
    pen.put_image_data(image, patch.bounds.left, patch.bounds.top)
  }
}

pub action download(patches: List<Patch>) {
  skip if running

  if await png_of(patches) is some(png) {
    Files.download(File([png], "coffee-rings.png"))
  } else {
    toasts.show("This browser couldn't make the picture.", kind: :error)
  }
}

// The paper's own canvas shows the wax, so this draws on another.
fn png_of(patches: [Patch]) -> Blob? {
  spare = document.create_element("canvas")
  spare.width = sheet_width
  spare.height = sheet_height
  paste(try spare.get_context("2d"), patches)
  await spare.blob("image/png")
}
