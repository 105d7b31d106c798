// The school lives only in this browser, so this dialog keeps a copy of it, and keeps it small.
import browser
import icons { Icon }
import json
import uploads { FileButton }
import widgets/dialog
import widgets/toasts
import ../rules/school { School }
import ../state/calendar
import ../state/commands
import ../state/store
import ./make_room { MakeRoom }
import ./modal { Modal }
import ./welcome

pub view Backups(on.close) {
  <Modal
    title="Your data"
    subtitle="It's saved in this browser, and sent nowhere."
    on.close={on.close()}
  >
    <ul class="list">
      <li>
        <div>"Keep a backup"<small>"The file includes riders' weights."</small></div>
        <button on.click={download()}><Icon name={icons.download}/>"Download"</button>
      </li>
      <li>
        <div>"Restore a backup"<small>"This also moves a school to another device."</small></div>
        <FileButton accept=".json" multiple={false} on.files={for file in value { restore(file) }}>
          <Icon name={icons.upload}/>"Choose file"
        </FileButton>
      </li>
      <MakeRoom/>
      <li>
        <div>"Start again"<small>"Remove every horse, rider, saddle and lesson."</small></div>
        <button on.click={welcome.start_afresh()}>"Empty the school"</button>
      </li>
    </ul>
  </Modal>
}

fn download() {
  store.catch_up()
  Files.download(match store.damaged_text() {
    some(text) => File([text], "horse-board-{calendar.today}-unreadable.json")
    none => File([json.encode(store.school)], "horse-board-{calendar.today}.json")
  })
}

action restore(file: File) {
  skip if running

  text = await Files.read_text(file) else ""
  restored = json.try_decode<School>(text)
    else return toasts.show("That file isn't a Horse Board backup.", kind: :error)

  horses = restored.yard.horses.size.with_noun("horse", "horses")
  riders = restored.yard.riders.size.with_noun("rider", "riders")
  is_sure = await dialog.confirm(
    "Replace this school with the backup?",
    detail: "The backup has {horses} and {riders}.",
    accept: "Replace it",
    is_destructive: true,
  )

  if is_sure {
    commands.replace_school(restored)
    toasts.show("The backup is restored.", kind: :success)
  }
}
