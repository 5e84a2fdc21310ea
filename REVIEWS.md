# Reviews

## 8 January 2027, at 9cd8dd8

I tried about 500 hand-written pairs of an email and a reply: each rule in SPEC.md and in README.md's table, several mailers' forwards and quotes, two orders in one email, and ordinary wording that resembles a date, a price or a yes. On the page I tried editing after a correction, reloading, pasting over a forward, and **New email** with **Undo**. No work was lost. A pasted thread of 108 KB and a short reply took a few seconds in all, and nothing panicked in 20,000 jumbled pairs with odd Unicode.

Every case below was seen on the page. ¶ is a line break. "Copied" means that **Copy reply** raised no question.

### Bugs, worst first

**1. A wrong order number isn't flagged.** SPEC.md says that it always is, and the customer's own shouldn't be.

| Email | Reply | What the page did |
|-|-|-|
| When will order 1042 arrive? | Order 1024 will arrive on Friday. | No flag, Answered, copied. Nor does "What is your order number?" get a warning. |
| Can order 1042 be cancelled? | Yes, I've cancelled order 1024. | No flag, Answered, copied. |
| When will order 48213 arrive?¶¶> Your order 48231 has been received. | Order 48231 will arrive on Friday. | No flag, copied, though README.md says that the number in their own lines comes first. |
| Please cancel order 48213. When will order 48214 arrive? | I've cancelled order 48213. Order 48214 will arrive on Friday. | Flags the right number: "You wrote order 48214, but theirs is 48213." |
| My order is 482. | I've sent you order 428. | No flag, copied. |
| My order is 48213/A. | Your order 48213/B is on its way. | No flag, copied. The same with 100.48213 and 100.48231. |

**2. A closing line answers a question that the reply forgot.** The email is "Can you gift wrap it? When will it arrive?", and the reply is "It will arrive on Friday.¶¶If you have any other questions, I'm happy to help." The wrapping should be Not answered, since nothing speaks of it, and this is the very slip that the page is for. It showed "2 of 2 answered", and copied. So it did with "No signature is needed." or "You will definitely love it." as the last paragraph.

**3. What's done to one order answers for another.** README.md says that doing it to one thing doesn't answer for another, so the request about 48213 should be Not answered in each.

| Email | Reply | What the page did |
|-|-|-|
| I have two orders, 48213 and 48214. Please cancel order 48213. | I've cancelled order 48214. | Answered, no warning, copied. |
| Please cancel order 48213, not order 48231. | I've cancelled order 48231. | Answered, no warning, copied. |
| When does order 48213 arrive? When does order 48214 arrive? | Order 48214 will arrive on Friday. | 48213 is Answered with "Friday", and 48214 is Not answered. |

**4. "How much?" or "How many?" is answered by a reply that doesn't say.** In each, the question that gets no price or count should be Not answered. It was Answered, and the reply was copied.

| Email | Reply | Its card shows |
|-|-|-|
| How much is the lamp? How much is postage? | The lamp is £40 plus postage. | £40 |
| How much is postage? | I'm afraid we don't offer free postage. | free |
| Is the scarf wool? How much is it? | Yes, it's 100% wool. | 100% |
| How much is the lamp? When will it arrive? | The lamp will arrive on Friday with free delivery. | free |
| Do you have the mug in stock? How many do you have? | Yes, we do. It's one of our best sellers. | one |

**5. "When?" is answered by a reply that gives no date for it.** SPEC.md says that it needs one, and that a promise to check is deferred. Each of these answered "When will my lamp arrive?", and was copied.

- "I know you need it by Friday, and I'm sorry that I can't give you a date." The card shows "Friday", and should be Not answered. "Sorry. I know you need it by Friday." answers "My lamp hasn't arrived." too.
- "It will be delivered to Flat 2/1, 14 High Street." The card shows "2/1", and should be Not answered.
- "I´ll check the delivery tomorrow.", with the accent that some keyboards give for an apostrophe. The card shows "tomorrow", and should be Deferred.

**6. A reply that follows the customer's numbering answers the wrong questions.** The email is "1. Is it oak, and can you wrap it?¶2. Do you ship to France?", and the reply is "1. Yes, it's oak.¶2. No, we don't." France should be Answered and the wrapping Not answered. The page showed the reverse. Likewise, after "Are you open on Sunday? I also have two questions:¶1. Is it oak?¶2. Can you wrap it?", the reply "1. Yes.¶2. No." answers Sunday and leaves the wrapping.

**7. A request or a problem gets no card, so half an answer is copied.** SPEC.md asks for a card for each request, and README.md for each problem.

| Email | Reply | What the page did |
|-|-|-|
| The lamp is broken. So is the mug. | We'll replace the lamp. | One card, Answered. |
| Do you ship to France and at what cost? | Yes, we ship to France. | One card, Answered. |
| 1) When will it arrive 2) How much is postage 3) Is it oak | It will arrive on Friday. | One card, Answered. |
| Can you unsubscribe this address? | Hi | No card. |

**8. After an edit, a correction moves to another sentence in the same words.** It should stay with its own sentence, or go with it. README.md said that it changes no other request, "even one in the same words".

- Paste "I ordered a lamp. Is it in stock? I'd also like a mug. Is it in stock?", set the first card aside, and delete the first two sentences. The mug's question is now set aside.
- For "Can you wrap it? Is the lamp brass? Is the table oak?", write "Yes." and link it to the wrapping. Then put "> Is the lamp brass?¶Yes." above it. The link moves to the new "Yes", and the old one is linked to nothing.

**9. The page offers a number that isn't the customer's order.** For "My order is 2027/48213." and the reply "Order 2027/48231 will arrive on Friday.", it should offer 2027/48213. It said "You wrote order 48231, but theirs is 2027." For "Can I pre-order 200 mugs?" and "Yes, your order number is 48213.", there should be no flag. It said "theirs is 200."

**10. The warning about a supplied detail is missed, or is false.**

| Email | Reply | What the page did |
|-|-|-|
| My address is Rose Cottage, Mill Lane, Otley. | What's your address? | No warning, though SPEC.md asks for one. |
| The mug is chipped. I've included a photo. | Could you send a photo? | No warning, and Deferred, so it was copied. |
| Is it oak?¶Jo Brown | Yes. What colour would you like? | Warns that they've supplied a colour, "Brown". |
| My order is 48213. | Please let me know if order number 48213 hasn't arrived by Friday. | Warns that it asks for the order number. |

**11. A card shows the wrong value, or misses a plain one.** "It will arrive the day after tomorrow." shows "tomorrow". "Postage is £5, or free on orders over £50." shows "£50" for "How much is postage?" "It will arrive at the weekend." leaves "When will it arrive?" Not answered.

**12. A question in older mail gets a card** if the line that opens it is wrapped twice. SPEC.md says that it's ignored. The email is "Thanks!¶¶On Wed, 6 Jan 2027 at 10:00, The Little Lamp Shop of Leeds Customer Care¶Team <customer.care.team@littlelampshop.example.com>¶wrote:¶Is it the green one?"

### For the owner to decide

README.md gives or implies each of these limits, and each could hurt a customer.

- **Should a reply be copied with no question when the whole email was taken for older mail?** The page says "Nothing to answer". A footnote counts the ignored questions, but a hidden problem, such as "The mug is chipped.", leaves no sign but its grey. I saw it with:
  - a forward that has a ">" before each line, or a second "Forwarded message" line under its headers, even after pressing **Read the forwarded email**. The ticket says that everything below the first line is the customer's.
  - a sentence above the email's own headers, such as "You have a new message from your website." or "CAUTION: This email originated from outside the organisation."
  - a customer who writes "On Monday the courier wrote:", quotes the courier, and then asks their question.
- **Should "----- Forwarded message from Jo Bloggs <jo@example.com> -----" get the button?** It gets none.
- **Which of these order numbers should be flagged?** None is: 482 31 for 482 13, a reference of letters alone such as XKBKNABKJ for XKBKNABJK, and 48231 when the body says "My order is 48213" under "Subject: Re: Order 48231".
- **Should a phone number be joined to an order number?** If a long line ends "My order number is 48213" and the next is "07700 900123", the right number is flagged: "theirs is 48213 07700 900123."
- **Should these count as Answered?** Each does:
  - "I've cancelled order 48213." for "Please cancel orders 48213 and 48231."
  - "The chair ships on Monday." for "Can you post it to my mum?"
  - "That scarf is sold out, so I've refunded you instead." for "The mug is chipped. Can you replace it?"
  - "It's in progress." for "Where is my refund?"
  - "I'm away until Monday." for "When will it be ready?"
  - "It's carnival this week." and "It is due on 4 January 2020." for "When will it arrive?" But "Your order is delayed until Friday." doesn't answer that.
- **Should a promise about something else defer a forgotten question?** "I'll check the stock." defers "Can you wrap it?" So does a closing "If it doesn't, let me know and I'll look into it." after the delivery date. The reply is then copied.
- **Should an email with no cards hold up the reply?** "The lid smells." and "Hi Sam I ordered a lamp when will it arrive" get none, and any reply is copied.
