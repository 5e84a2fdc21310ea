// The list of requests, between the email and the reply.
import ../../desk
import ./correcting { AddRequestMenu }
import ./request_card { RequestCard }

pub view Checklist() {
  <section class="checklist" aria-labelledby="requests-title" tabindex="-1">
    <h2 id="requests-title">"What they asked"</h2>
    if desk.has_forward {
      <button
        class="small reading"
        on.click={desk.set_reading_forward(not desk.is_reading_forward)}
      >
        if desk.is_reading_forward { "Read from the top" } else { "Read the forwarded email" }
      </button>
    }
    if desk.review.items.is_empty() {
      <p class="nothing">"No requests were found in this email."</p>
    }
    <ol>
      for item in desk.review.items key item.key {
        if item.is_set_aside {
          <li class="aside">
            <s>{item.request.text}</s>
            <button
              class="ghost small"
              aria-label="Bring request {item.number} back"
              on.click={desk.bring_back(item.key)}
            >
              "Bring back"
            </button>
          </li>
        } else {
          <RequestCard item={item}/>
        }
      }
    </ol>
    <div class="more"><AddRequestMenu/></div>
    if desk.email.ignored_count > 0 {
      <p class="footnote">
        "Ignored {desk.email.ignored_count.with_noun("question", "questions")} in quoted older mail."
      </p>
    }
  </section>
}
