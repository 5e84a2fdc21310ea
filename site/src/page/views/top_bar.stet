// The tally, and the buttons that finish one email and start the next.
import icons { Icon }
import ../../desk
import ../../review/review { Review }
import ../copying

pub view TopBar() {
  <header class="top-bar">
    <h1><Icon name={icons.mail_check}/><span>"Answer Every Question"</span></h1>
    if not desk.is_empty {
      <div class="tally">
        <span class="pips" aria-hidden="true">
          for item in desk.review.checklist() key item.key {
            <i class="tone-{item.status.name}"></i>
          }
        </span>
        <p role="status">{tally(desk.review)}</p>
        if desk.review.warning_count() > 0 {
          <button
            class="small warning-count tone-wrong"
            on.click={Window.scroll_into_view("warnings")}
          >
            {desk.review.warning_count().with_noun("warning", "warnings")}
          </button>
        }
      </div>
      <div class="actions">
        <button class="ghost" on.click={desk.clear()}>"New email"</button>
        <button class="primary" disabled={desk.reply.is_blank()} on.click={copying.copy_reply()}>
          <Icon name={icons.clipboard_check}/>"Copy reply"
        </button>
      </div>
    }
  </header>
}

fn tally(review: Review) -> Text {
  total = review.checklist().size
  if total == 0 { return "Nothing to answer" }
  answered = "{review.count(:answered)} of {total} answered"
  deferred = review.count(:deferred)
  if deferred == 0 { answered } else { "{answered}, {deferred} deferred" }
}
