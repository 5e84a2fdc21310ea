// The curves from each request in the email to its card, and on to the sentences that meet it.
// Their ends are CSS anchors, so the browser keeps them in place and nothing has to be measured.
import ../../answers/status { Status }
import ../../desk

pub view Threads() {
  <div class="threads" aria-hidden="true">
    for item in desk.review.checklist() key item.key {
      <Thread
        class="asked"
        status={item.status}
        style.--from="--email-{item.request.span.start}"
        style.--to="--card-{item.number}"
      />
      for link in item.evidence() key link.statement.span.start {
        <Thread
          class="told"
          status={item.effect_of(link)}
          style.--from="--card-{item.number}"
          style.--to="--reply-{link.statement.span.start}"
        />
      }
    }
  </div>
}

// CSS can't ask which end is higher. So both curves are drawn, and the wrong one gets no height.
view Thread(status: Status, ...div) {
  <div class="thread tone-{status.name}" ...>
    <div class="falling">
      <svg viewBox="0 0 10 10" preserveAspectRatio="none"><path d="M0 0C6 0 4 10 10 10"/></svg>
    </div>
    <div class="rising">
      <svg viewBox="0 0 10 10" preserveAspectRatio="none"><path d="M0 10C6 10 4 0 10 0"/></svg>
    </div>
  </div>
}
