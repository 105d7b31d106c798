// The warning above every screen, for a school that isn't being saved as usual.
import ../state/store

pub view SaveWarning() {
  match store.status {
    :saving => {}
    :unreadable => <p class="alert danger" role="alert">
      "The school that's saved in this browser couldn't be read, so this is the sample. Open Backups, at the top, to restore yours or download the damaged text."
    </p>
    :failed => <p class="alert danger" role="alert">
      "This browser couldn't save your changes. Open Backups, at the top, to download them or make room."
    </p>
    :overtaken => <div class="alert danger row" role="alert">
      <span>
        "Another tab has changed the school, so your changes here can't be saved. To keep them, download them from Backups first."
      </span>
      <button class="end" on.click={store.use_saved_school()}>"Use the saved school"</button>
    </div>
  }
}
