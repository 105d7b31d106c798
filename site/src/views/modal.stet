import icons { Icon }
import widgets/dialog

// A dialog with a title, a line under it, and a button that closes it.
pub view Modal(title: Str, subtitle: Str, on.close, children: view()) {
  <dialog.Dialog class="modal" aria-label={title} on.close={on.close()}>
    <header>
      <hgroup><h2>{title}</h2><p>{subtitle}</p></hgroup>
      <button class="ghost icon" aria-label="Close" on.click={on.close()}>
        <Icon name={icons.x}/>
      </button>
    </header>
    children()
  </dialog.Dialog>
}
