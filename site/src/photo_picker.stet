// Choosing and cropping a profile's photo.
import browser
import calls
import icons { Icon }
import page { Rect }
import uploads
import extra/zoomable/cropper { Cropper }
import widgets/dialog
import ../../src/photos

const side = 512

pub view PhotoPicker(has_photo: Bool) {
  var chosen: File? = none

  <uploads.DropZone class="row" on.files={@chosen = value.first()}>
    <uploads.FileButton accept="image/*" multiple={false} on.files={@chosen = value.first()}>
      <Icon name={icons.camera}/>
      if has_photo { "Change photo" } else { "Add a photo" }
    </uploads.FileButton>
    if has_photo {
      <button class="ghost" on.click={await Server.photos.remove()}>"Remove photo"</button>
    }
  </uploads.DropZone>
  if @chosen is some(file) { <CropDialog file={file} on.close={@chosen = none}/> }
}

view CropDialog(file: File, on.close) {
  var part = Rect { x: 0.0, y: 0.0, width: 1.0, height: 1.0 }

  fn save() {
    photo = await cropped(file, @part) catch _ {
      fail calls.invalid("That picture can't be read. Try a JPEG or a PNG.")
    }

    await Server.photos.set(photo)
    await on.close()
  }

  <dialog.Dialog aria-label="Crop your photo" on.close={on.close()}>
    <h2>"Drag and zoom to fit"</h2>
    <form on.submit={await save()}>
      <Cropper label="Your photo" part={edit @part}><img file={file} alt=""/></Cropper>
      <footer>
        <button type="button" on.click={on.close()}>"Cancel"</button>
        <button class="primary">"Use this photo"</button>
      </footer>
    </form>
  </dialog.Dialog>
}

// Drawing the picture afresh also leaves behind any record of where it was taken.
fn cropped(file: File, part: Rect) -> File {
  picture = await window.create_image_bitmap(file)
  (width, height) = (F64(picture.width), F64(picture.height))
  canvas = OffscreenCanvas(side, side)
  pen = canvas.get_context("2d") else panic("a new canvas has a 2D context")

  // A JPEG has no transparency, and would have black there.
  pen.fill_style = "white"
  pen.fill_rect(0, 0, side, side)
  pen.draw_image(
    picture,
    part.x * width,
    part.y * height,
    part.width * width,
    part.height * height,
    0,
    0,
    side,
    side,
  )
  jpeg = await canvas.convert_to_blob(type: "image/jpeg", quality: 0.85)
  File([jpeg], "photo.jpg", type: "image/jpeg")
}
