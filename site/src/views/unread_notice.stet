import browser
import widgets/dialog
import ../state/document

pub view UnreadNotices() {
  texts = document.unreadable_texts

  <div class="screen-only">
    for at, text in texts key text {
      <div class="unread alert warning" role="alert">
        <p>
          if texts.size > 1 { "({at + 1} of {texts.size}) " }
          "A shop that was saved in this browser couldn't be read"
          if document.is_unreadable { ", so this is the example" }
          ". Its text is kept until you discard it."
        </p>
        <button on.click={download(text)}>"Download the text"</button>
        <button on.click={ask_to_discard(text)}>"Discard the text"</button>
      </div>
    }
  </div>
}

fn download(text: Str) { Files.download(File([text], "unreadable-shop.txt")) }

action ask_to_discard(text: Text) {
  skip if running

  detail = "Undo can't bring it back, so download it first if you may want it."
  question = "Discard the text that couldn't be read?"
  if await dialog.confirm(question, detail: detail, accept: "Discard", is_destructive: true) {
    document.discard_unreadable(text)
  }
}
