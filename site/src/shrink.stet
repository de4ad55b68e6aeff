// Redraws a photo before it's sent. That makes a phone's huge picture quick to show in a list, and
// leaves behind the note of where it was taken.
import browser
import calls

const longest_side = 1_600.0

pub fn photo(original: File) -> File {
  jpeg = await redraw(original) catch _ {
    fail calls.invalid("Choose a JPEG, PNG or WebP picture.")
  }

  File([jpeg], "photo.jpg", type: "image/jpeg")
}

fn redraw(original: File) -> Blob {
  bitmap = await window.create_image_bitmap(original)
  scale = min(1.0, longest_side / F64(max(bitmap.width, bitmap.height)))
  (width, height) = ((F64(bitmap.width) * scale).ceil(), (F64(bitmap.height) * scale).ceil())
  canvas = OffscreenCanvas(width, height)
  pen = canvas.get_context("2d") else panic("a new canvas can be drawn on")

  // A JPEG has no transparency, so a cutout would otherwise come out on black.
  pen.fill_style = "white"
  pen.fill_rect(0, 0, width, height)
  pen.image_smoothing_quality = :high
  pen.draw_image(bitmap, 0, 0, width, height)
  await canvas.convert_to_blob(type: "image/jpeg", quality: 0.85)
}
