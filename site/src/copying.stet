// The clipboard. It's behind a port of our own, since a test's browser never refuses to copy.

pub port Copier {
  put(text: Str) within forever -> copied | refused
}

pub data BrowserCopier {}

pub BrowserCopier is Copier {
  fn put(self, text: Str) -> Copier.put {
    if await Clipboard.write(text) { :copied } else { :refused }
  }
}
