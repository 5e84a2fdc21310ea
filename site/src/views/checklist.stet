// The list of requests, between the email and the reply.
import ../desk
import ./request_card { RequestCard }

pub view Checklist() {
  <section class="checklist" aria-labelledby="requests-title" tabindex="-1">
    <h2 id="requests-title">"What they asked"</h2>
    if desk.review.items.is_empty() {
      <p class="nothing">"No requests were found in this email."</p>
    }
    <ol>
      for item in desk.review.checklist() key item.key { <RequestCard item={item}/> }
    </ol>
    if desk.email.ignored_count > 0 {
      <p class="footnote">
        "Ignored {desk.email.ignored_count.with_noun("question", "questions")} in quoted older mail."
      </p>
    }
  </section>
}
