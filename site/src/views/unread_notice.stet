import ../state/document
import ../state/unread

pub view UnreadNotices() {
  <div class="screen-only">
    for at, text in unread.texts key text {
      <div class="unread alert warning" role="alert">
        <p>
          if unread.texts.size > 1 { "({at + 1} of {unread.texts.size}) " }
          "A shop that was saved in this browser couldn't be read"
          if document.is_unreadable { ", so this is the example" }
          ". Its text is kept until you discard it."
        </p>
        <button on.click={unread.download(text)}>"Download the text"</button>
        <button on.click={unread.ask_to_discard(text)}>"Discard the text"</button>
      </div>
    }
  </div>
}
