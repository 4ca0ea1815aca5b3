// Copying a chart's link, and opening one.
import browser
import router
import widgets/toasts
import ./play
import ./rules/link { chart_in, link_text }
import ./rules/own_chart { OwnChart }
import ./shelf
import ./titled_dialog { TitledDialog }
import ./travel

// The chart goes in the fragment, which is never sent to the page's host.
const marker = "chart="

// This is a port so that a test can have the browser refuse.
pub port Copier {
  write(text: Str) within forever -> copied | refused
}

pub data BrowserCopier {}

pub BrowserCopier is Copier {
  fn write(self, text: Str) -> Copier.write {
    if await Clipboard.write(text) { :copied } else { :refused }
  }
}

var uncopied_link: Text? = none

pub action copy_link() {
  skip if running

  text = link_text(play.own_chart else return) else return
  link = "{window.origin}{window.location.pathname}#{marker}{text}"
  if await Copier.write(link) is :copied {
    toasts.show("Link copied.", kind: :success, duration: 3s)
  } else {
    @uncopied_link = link
  }
}

// Opens the link that's in the page's address. Returns false if there's none, or it's refused.
pub fn open_link() -> Bool {
  fragment = router.fragment()
  text = fragment.strip_prefix(marker) else return false

  // So that a reload doesn't open it again.
  router.replace(Href.on_this_site(router.url.cut('#').0) else "/")
  linked = chart_in(text) else {
    refuse()
    return false
  }

  refuse.stop()
  travel.open_chart(add_or_join(linked))
  true
}

// The message stays until it's dismissed, or another link is opened.
action refuse() {
  restart if running

  message = "This link doesn't hold a chart that can be won."
  _ = await toasts.show_with_button(message, "OK", kind: :error, duration: 0s)
}

// Adds the chart to the player's, or gives its win to the one that they have already, and returns
// its id. If they have it twice, the one with the best win is meant.
fn add_or_join(linked: OwnChart) -> Text {
  shelf.refresh_all()
  same = shelf.ids.filter(id => shelf.get(id)?.is_same_chart(linked) == true)
  id = same.min_by(other => shelf.get(other)?.par() else Int.max_value())
    else return shelf.add(linked)
  if linked.affordable_win() is some(best) { shelf.change(id, mine => mine.learn(best.win)) }
  id
}

pub view UncopiedLink() {
  if @uncopied_link is some(link) {
    <TitledDialog class="uncopied" title="Your link" warns_at_foot on.close={@uncopied_link = none}>
      <label>
        "The browser wouldn't copy it, so select it and copy it yourself."
        <textarea readonly autofocus value={link} on.mount={element.select()}></textarea>
      </label>
    </TitledDialog>
  }
}
