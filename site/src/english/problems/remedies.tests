import ../../tests/rows { wrong_readings }
import ../../text/words { words_of }

fn remedies_read(clause: Str) -> Text {
  remedies_in(words_of(clause))
    .filter(it => it.manner != :mentioned)
    .map(it => Text("{it.manner.name} {it.means.name} {it.goods.name}".trim()))
    .join(", ")
}

test "a remedy may be done, promised, offered or refused" {
  rows = """
    I've refunded the lamp | given money lamp
    I've popped a new teapot in the post | given replacement teapot
    I've added £20 credit to your account | given credit
    Please accept our apologies and a full refund | given money
    The money will be back in your account in 3 days | given money
    We'll replace it if we can't repair it | given replacement
    It isn't eligible for a refund | refused money
    You're not entitled to a refund | refused money
    I've put £20 back on your card | given money
    I've issued a full refund of £20 for the lamp | given money lamp
    You'll get your money back | given money
    Refund issued | given money
    Your refund will take 5 days | awaited money
    You can return it for a full refund | given money
    We can offer you store credit | given credit
    We'll send you a new lamp today | given replacement lamp
    We'd be more than happy to swap it for a jug | given replacement
    The lamp will be replaced | given replacement lamp
    We'll get the lamp repaired | given repair lamp
    A new lid is on its way | awaited replacement lid
    I've arranged for a van to collect it | given collection
    I'll pack it today and send another | given replacement
    I'll post the missing lid | given sending missing lid
    The lid is on its way | awaited sending lid
    Would you like a refund or a replacement? | given money, given replacement
    We can refund or replace the lamp | given money lamp, given replacement lamp
    If it leaks we'll replace it | given replacement
    I'm afraid we can't replace it | refused replacement
    We don't offer refunds | refused money
    A refund isn't possible | refused money
    You were only charged once | given word_on_charge
    I've cancelled the second payment | given word_on_charge second payment
    """
  expect wrong_readings(rows, remedies_read) == []
}

test "a remedy that's only spoken of is none" {
  rows = """
    Sorry about the refund
    I understand you'd like a refund
    You asked for a replacement
    We might be able to replace it
    I'm not sure if we can refund it
    I hope we can replace it
    We should have refunded you
    We haven't refunded it yet
    We can't refund it until it's back
    Could you send a photo so we can replace it?
    Please send a photo so that we can replace it
    Did you get the refund?
    Our refund policy is on the website
    Refunds take 5 days
    You can buy a new one
    You can fix it with glue
    Some glue will fix it
    We have a new courier
    I'll send you a new invoice
    Please send it back
    We sent two mugs
    I'm sorry we've sent the blue one
    I've cancelled your order
    You are correct
    That's correct
    We'll replace it if we can
    I've corrected your address
    We'll refund it if my manager agrees
    We normally replace faulty items
    We've fixed our packaging
    We're getting new ones next week
    We sent the right size
    We've sent you a small by mistake
    Please accept our apologies for the refund
    You should have been charged once
    I don't think the charge is right
    """
  expect wrong_readings(rows, remedies_read) == []
}
