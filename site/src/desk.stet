// The email and the reply that are being worked on, and every change that can be made to them.
// It stays out of page/, since Stet knows the saved work by this file's path.
import json { Json }
import storage
import widgets/toasts
import ./email/email { Email }
import ./email/forwarding { customers_text, keeps_forward_line, note_size }
import ./page/examples { Example }
import ./review/corrections { Corrections, is_same_email }
import ./review/review { Review }
import ./text/quoting { forward_line }

data Work {
  email: Text = "",
  reply: Text = "",
  corrections: Corrections = Corrections {},
  is_reading_forward: Bool = false,
}

Work is Json

fn Work.set_email(edit self, text: Str) {
  claim @email == text and @reply == old @reply

  // No edit makes the choice for her, and it never stands without a line.
  claim if @is_reading_forward { old @is_reading_forward and forward_line(text) is not none }

  // Nor does it pass to what's taken for another email.
  claim if @is_reading_forward {
    is_same_email(old @email, text, note_size: note_size(old @email, true))
  }

  is_edit = is_same_email(@email, text, note_size: note_size(@email, @is_reading_forward))
  if not is_edit { @corrections = Corrections {} }
  @is_reading_forward = @is_reading_forward and is_edit and keeps_forward_line(@email, text)
  @email = text
}

// The corrections were made to the other reading's cards, which may be in the same words.
fn Work.set_reading_forward(edit self, is_wanted: Bool) {
  claim @is_reading_forward == is_wanted and @corrections == Corrections {}
  claim @email == old @email and @reply == old @reply

  @is_reading_forward = is_wanted
  @corrections = Corrections {}
}

// Each tab has its own, so two customers can be open at once and neither is left on the computer.
live saved = storage.slot("work", Work {}, area: :session)

pub live email_text = @saved.value.email
pub live reply = @saved.value.reply
pub live is_empty = @email_text.is_blank() and @reply.is_blank()
live added = @saved.value.corrections.added

pub live has_forward = forward_line(@email_text) is not none
pub live is_reading_forward = @saved.value.is_reading_forward
pub live note = Text(@email_text[..note_size(@email_text, @is_reading_forward)])

pub live email = Email(customers_text(@email_text, @is_reading_forward), added: @added)
pub live review = Review(@email, @reply, @saved.value.corrections)

// As the customer wrote them, but once each and on one line.
pub live order_numbers = Map
  .of(@email.order_numbers, code => (code.id, code.span.cut_from(@email_text).replace("\n", " ")))
  .values()

pub fn set_email(text: Str) { @saved.change(work => work.set_email(text)) }

pub fn set_reading_forward(is_wanted: Bool) {
  @saved.change(work => work.set_reading_forward(is_wanted))
}

pub fn set_reply(text: Str) { @saved.change(work => work.reply = text) }

pub fn set_link(request: Text, statement: Text, is_linked: Bool) {
  @saved.change(work => work.corrections.set_link(request, statement, is_linked))
}

pub fn add_request(wording: Text) { @saved.change(work => work.corrections.added.push(wording)) }

pub fn set_aside(request: Text) {
  @saved.change(work => work.corrections.set_request_aside(request))
}

pub fn bring_back(request: Text) { @saved.change(work => work.corrections.bring_back(request)) }

// Puts the request at the end of the reply, where the next sentence will be taken as its answer.
pub fn quote(request: Str) {
  written = if @reply.is_blank() { "" } else { "{@reply.trim_end()}\n\n" }
  write_reply("{written}> {request}\n", "")
}

// Replaces the reply, and leaves the caret between its two parts.
pub fn write_reply(before: Str, after: Str) {
  set_reply("{before}{after}")
  Window.focus("reply")
  Window.place_caret("reply", before)
}

pub action clear() {
  restart if running

  cleared = @saved.value
  @saved.set(Work {})
  Window.focus("email")
  await offer_back(cleared, "Email cleared.")
}

// Undo may itself replace a new email that's been begun, so that's offered back in turn.
fn offer_back(take work: Work, take notice: Text) {
  while await toasts.show_with_button(notice, "Undo") {
    (replaced, was_empty) = (@saved.value, @is_empty)
    @saved.set(work)
    if was_empty { return }
    work = replaced
    notice = "Switched to the other email."
  }
}

pub fn open(example: Example) {
  @saved.set(Work { email: example.email })
  write_reply(example.reply, "")
}
