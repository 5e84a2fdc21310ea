// The email and the reply that are being worked on, and every change that can be made to them.
import json { Json }
import storage
import ./corrections { Corrections }
import ./email { Email }
import ./review { Review }

data Work { email: Text = "", reply: Text = "", corrections: Corrections = Corrections {} }
Work is Json

// Each tab has its own, so two customers can be open at once and neither is left on the computer.
live saved = storage.slot("work", Work {}, area: :session)

pub live email_text = @saved.value.email
pub live reply = @saved.value.reply
live added = @saved.value.corrections.added

pub live email = Email(@email_text, added: @added)
pub live review = Review(@email, @reply, @saved.value.corrections)

// As the customer wrote them, once each.
pub live order_numbers =
  Map.of(@email.order_numbers, code => (code.id, code.span.cut_from(@email_text))).values()

pub fn set_email(text: Str) { @saved.change(work => work.email = text) }

pub fn set_reply(text: Str) { @saved.change(work => work.reply = text) }
