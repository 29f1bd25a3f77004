// The clipboard. It's behind a port of our own, since a test's browser never refuses to copy.
import browser
import widgets/dialog
import ./session

pub port Copier {
  put(text: Str) within forever -> copied | refused
}

pub data BrowserCopier {}

pub BrowserCopier is Copier {
  fn put(self, text: Str) -> Copier.put {
    if await Clipboard.write(text) { :copied } else { :refused }
  }
}

// This stands in for the clipboard, in a browser that refuses to copy.
pub view UncopiedLink() {
  link = session.uncopied_link else return

  <dialog.Dialog aria-label="Link to this floor" on.close={session.hide_link()}>
    <h2>"Link to this floor"</h2>
    <label>
      "This browser wouldn't copy it, so here's the address."
      <textarea readonly autofocus value={link} on.mount={element.select()}></textarea>
    </label>
    <footer><button on.click={session.hide_link()}>"Close"</button></footer>
  </dialog.Dialog>
}
