// A fault's screenshots, each of which opens large enough to read.
import icons { Icon }
import uploads
import extra/zoomable { Zoomable }
import widgets/dialog
import ../../src/screenshots

pub view ScreenshotStrip(ids: List<Text>, may_remove: Bool = false) {
  var open_id: Text? = none

  <ul class="screenshots">
    for i, id in ids key id {
      <li>
        <button
          type="button"
          class="plain"
          aria-label="Open screenshot {i + 1}"
          on.click={@open_id = id}
        >
          <img src="/screenshots/{id}" alt=""/>
        </button>
      </li>
    }
  </ul>
  if @open_id is some(id) and ids.has(id) {
    <Viewer id={id} may_remove={may_remove} on.close={@open_id = none}/>
  }
}

view Viewer(id: Text, may_remove: Bool, on.close) {
  <dialog.Dialog aria-label="Screenshot" class="viewer" on.close={on.close()}>
    <Zoomable label="Screenshot" fills={true}>
      <img src="/screenshots/{id}" alt="The fault"/>
    </Zoomable>
    <div class="row">
      <button type="button" on.click={on.close()}>"Done"</button>
      if may_remove {
        <button
          type="button"
          class="ghost danger end"
          on.click={await Server.screenshots.remove(id)}
        >
          "Remove screenshot"
        </button>
      }
    </div>
  </dialog.Dialog>
}

pub view ScreenshotUploader(number: Int) {
  action attach(file: File) {
    overlap if running

    _ = await uploads.send(
      file,
      () => await Server.screenshots.add(number, file),
      group: "{number}",
    )
  }

  <uploads.DropZone class="uploader" on.files={for file in value { attach(file) }}>
    <uploads.FileButton
      class="small"
      accept="image/*"
      on.files={for file in value { attach(file) }}
    >
      <Icon name={icons.image_plus}/>"Add a screenshot"
    </uploads.FileButton>
    <uploads.UploadList group="{number}"/>
  </uploads.DropZone>
}
