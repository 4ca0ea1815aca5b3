import icons { Icon }
import widgets/dialog { Dialog }
import ./saving { SaveWarning }

// A dialog dims the page's warning of what's unsaved, so it has one of its own.
pub view TitledDialog(
  title: Str,
  children: view(),
  on.close,
  beside_title: view() = view() {},
  warns_at_foot: Bool = false,
  ...dialog,
) {
  <Dialog aria-label={title} on.close={on.close()} ...>
    <header>
      <h2>{title}</h2>
      beside_title()
      <button class="ghost icon" aria-label="Close" on.click={on.close()}>
        <Icon name={icons.x}/>
      </button>
    </header>
    if not warns_at_foot { <SaveWarning/> }
    children()
    if warns_at_foot { <SaveWarning/> }
  </Dialog>
}
