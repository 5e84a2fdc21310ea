// The customer's email and the clerk's reply, each on its sheet of paper.
import ../../desk
import ../marks { email_marks, reply_marks }
import ./marked_field { MarkedField }
import ./warning_list { WarningList }

pub view EmailSheet() {
  <section class="letter email">
    <h2><label for="email">"Customer’s email"</label></h2>
    <div class="paper">
      <MarkedField
        id="email"
        placeholder="Paste the customer’s email here…"
        spellcheck="false"
        autofocus
        text={desk.email_text}
        marks={email_marks(desk.email, desk.note, desk.review)}
        on.edit={desk.set_email(value)}
      />
    </div>
  </section>
}

pub view ReplySheet() {
  <section class="letter reply">
    <h2><label for="reply">"Your reply"</label></h2>
    <div class="paper">
      <MarkedField
        id="reply"
        placeholder="Write your reply. Each sentence links to the request that it settles."
        text={desk.reply}
        marks={reply_marks(desk.review)}
        on.edit={desk.set_reply(value)}
      />
      <WarningList/>
    </div>
  </section>
}
