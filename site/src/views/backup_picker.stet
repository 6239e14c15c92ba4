import uploads
import ../rules/study { Reading, read_backup }

// Takes a file, and passes it on only if it's a sound backup.
pub view BackupPicker(on.choose, on.read: Reading) {
  var problem: Text? = none

  action open(file: File) {
    restart if running

    @problem = none
    on.choose()
    text = await Files.read_text(file) else ""
    backup = read_backup(text) else {
      @problem =
        "{Files.name(file)} isn't a backup from this page, or it's damaged. Nothing has changed."
      return
    }

    await on.read(backup)
  }

  <uploads.DropZone class="empty" on.files={open(value.first() else return)}>
    <p>"Drop a backup here, or"</p>
    <uploads.FileButton accept=".json" multiple={false} on.files={open(value.first() else return)}>
      "Choose a file"
    </uploads.FileButton>
  </uploads.DropZone>
  if @problem is some(message) { <p class="alert danger" role="alert">{message}</p> }
}
