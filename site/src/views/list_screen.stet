// What the screens of horses, riders and saddles have in common.
import icons { Icon }

pub view ListScreen(title: Str, about: Str, add_label: Str, on.add, children: view()) {
  <div class="stack">
    <header class="row">
      <hgroup><h1>{title}</h1><p>{about}</p></hgroup>
      <button class="primary end" on.click={on.add()}><Icon name={icons.plus}/>{add_label}</button>
    </header>
    <div class="card">children()</div>
  </div>
}

// A row's name, which opens its form. `children` is a picture to put before it.
pub view NameButton(name: Str, on.open, children: view()) {
  <button class="plain name" aria-label="Edit {name}" on.click={on.open()}>
    children()
    {name}
    <Icon name={icons.pencil} class="pencil"/>
  </button>
}
