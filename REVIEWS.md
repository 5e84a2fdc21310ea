# Reviews

Bugs 1, 2, 5, 13 and 15 have since been fixed, and so have the first case of 9, and all of 16 but "We're open on Saturday" and "Please give me a few days".

## 8 January 2027, at 9cd8dd8

I tried about 500 hand-written pairs of an email and a reply: each rule in SPEC.md and in README.md's table, several mailers' forwards and quotes, two orders in one email, and ordinary wording that resembles a date, a price or a yes. On the page I tried editing after a correction, reloading, pasting over a forward, and **New email** with **Undo**. No work was lost. A pasted thread of 108 KB and a short reply took a few seconds in all, and nothing panicked in 20,000 jumbled pairs with odd Unicode.

Every case below was seen on the page. ¶ is a line break. "Copied" means that **Copy reply** raised no question.

### Bugs, worst first

**1. A wrong order number isn't flagged.** SPEC.md says that it always is, and the customer's own shouldn't be.

| Email | Reply | What the page did |
|-|-|-|
| When will order 1042 arrive? | Order 1024 will arrive on Friday. | No flag, Answered, copied. Nor does "What is your order number?" get a warning. |
| Can order 1042 be cancelled? | Yes, I've cancelled order 1024. | No flag, Answered, copied. |
| When will order 48213 arrive?¶¶> Your order 48231 has been received. | Order 48231 will arrive on Friday. | No flag, copied, though README.md says that the number in their own lines comes first. |
| Please cancel order 48213. When will order 48214 arrive? | I've cancelled order 48213. Order 48214 will arrive on Friday. | Flags the right number: "You wrote order 48214, but theirs is 48213." |
| My order is 482. | I've sent you order 428. | No flag, copied. |
| My order is 48213/A. | Your order 48213/B is on its way. | No flag, copied. The same with 100.48213 and 100.48231. |

**2. A closing line answers a question that the reply forgot.** The email is "Can you gift wrap it? When will it arrive?", and the reply is "It will arrive on Friday.¶¶If you have any other questions, I'm happy to help." The wrapping should be Not answered, since nothing speaks of it, and this is the very slip that the page is for. It showed "2 of 2 answered", and copied. So it did with "No signature is needed." or "You will definitely love it." as the last paragraph.

**3. What's done to one order answers for another.** README.md says that doing it to one thing doesn't answer for another, so the request about 48213 should be Not answered in each.

| Email | Reply | What the page did |
|-|-|-|
| I have two orders, 48213 and 48214. Please cancel order 48213. | I've cancelled order 48214. | Answered, no warning, copied. |
| Please cancel order 48213, not order 48231. | I've cancelled order 48231. | Answered, no warning, copied. |
| When does order 48213 arrive? When does order 48214 arrive? | Order 48214 will arrive on Friday. | 48213 is Answered with "Friday", and 48214 is Not answered. |

**4. "How much?" or "How many?" is answered by a reply that doesn't say.** In each, the question that gets no price or count should be Not answered. It was Answered, and the reply was copied.

| Email | Reply | Its card shows |
|-|-|-|
| How much is the lamp? How much is postage? | The lamp is £40 plus postage. | £40 |
| How much is postage? | I'm afraid we don't offer free postage. | free |
| Is the scarf wool? How much is it? | Yes, it's 100% wool. | 100% |
| How much is the lamp? When will it arrive? | The lamp will arrive on Friday with free delivery. | free |
| Do you have the mug in stock? How many do you have? | Yes, we do. It's one of our best sellers. | one |

**5. "When?" is answered by a reply that gives no date for it.** SPEC.md says that it needs one, and that a promise to check is deferred. Each of these answered "When will my lamp arrive?", and was copied.

- "I know you need it by Friday, and I'm sorry that I can't give you a date." The card shows "Friday", and should be Not answered. "Sorry. I know you need it by Friday." answers "My lamp hasn't arrived." too.
- "It will be delivered to Flat 2/1, 14 High Street." The card shows "2/1", and should be Not answered.
- "I´ll check the delivery tomorrow.", with the accent that some keyboards give for an apostrophe. The card shows "tomorrow", and should be Deferred.

**6. A reply that follows the customer's numbering answers the wrong questions.** The email is "1. Is it oak, and can you wrap it?¶2. Do you ship to France?", and the reply is "1. Yes, it's oak.¶2. No, we don't." France should be Answered and the wrapping Not answered. The page showed the reverse. Likewise, after "Are you open on Sunday? I also have two questions:¶1. Is it oak?¶2. Can you wrap it?", the reply "1. Yes.¶2. No." answers Sunday and leaves the wrapping.

**7. A request or a problem gets no card, so half an answer is copied.** SPEC.md asks for a card for each request, and README.md for each problem.

| Email | Reply | What the page did |
|-|-|-|
| The lamp is broken. So is the mug. | We'll replace the lamp. | One card, Answered. |
| Do you ship to France and at what cost? | Yes, we ship to France. | One card, Answered. |
| 1) When will it arrive 2) How much is postage 3) Is it oak | It will arrive on Friday. | One card, Answered. |
| Can you unsubscribe this address? | Hi | No card. |

**8. After an edit, a correction moves to another sentence in the same words.** It should stay with its own sentence, or go with it. README.md said that it changes no other request, "even one in the same words".

- Paste "I ordered a lamp. Is it in stock? I'd also like a mug. Is it in stock?", set the first card aside, and delete the first two sentences. The mug's question is now set aside.
- For "Can you wrap it? Is the lamp brass? Is the table oak?", write "Yes." and link it to the wrapping. Then put "> Is the lamp brass?¶Yes." above it. The link moves to the new "Yes", and the old one is linked to nothing.

**9. The page offers a number that isn't the customer's order.** For "My order is 2027/48213." and the reply "Order 2027/48231 will arrive on Friday.", it should offer 2027/48213. It said "You wrote order 48231, but theirs is 2027." For "Can I pre-order 200 mugs?" and "Yes, your order number is 48213.", there should be no flag. It said "theirs is 200."

**10. The warning about a supplied detail is missed, or is false.**

| Email | Reply | What the page did |
|-|-|-|
| My address is Rose Cottage, Mill Lane, Otley. | What's your address? | No warning, though SPEC.md asks for one. |
| The mug is chipped. I've included a photo. | Could you send a photo? | No warning, and Deferred, so it was copied. |
| Is it oak?¶Jo Brown | Yes. What colour would you like? | Warns that they've supplied a colour, "Brown". |
| My order is 48213. | Please let me know if order number 48213 hasn't arrived by Friday. | Warns that it asks for the order number. |

**11. A card shows the wrong value, or misses a plain one.** "It will arrive the day after tomorrow." shows "tomorrow". "Postage is £5, or free on orders over £50." shows "£50" for "How much is postage?" "It will arrive at the weekend." leaves "When will it arrive?" Not answered.

**12. A question in older mail gets a card** if the line that opens it is wrapped twice. SPEC.md says that it's ignored. The email is "Thanks!¶¶On Wed, 6 Jan 2027 at 10:00, The Little Lamp Shop of Leeds Customer Care¶Team <customer.care.team@littlelampshop.example.com>¶wrote:¶Is it the green one?"

### For the owner to decide

README.md gives or implies each of these limits, and each could hurt a customer.

- **Should a reply be copied with no question when the whole email was taken for older mail?** The page says "Nothing to answer". A footnote counts the ignored questions, but a hidden problem, such as "The mug is chipped.", leaves no sign but its grey. I saw it with:
  - a forward that has a ">" before each line, or a second "Forwarded message" line under its headers, even after pressing **Read the forwarded email**. The ticket says that everything below the first line is the customer's.
  - a sentence above the email's own headers, such as "You have a new message from your website." or "CAUTION: This email originated from outside the organisation."
  - a customer who writes "On Monday the courier wrote:", quotes the courier, and then asks their question.
- **Should "----- Forwarded message from Jo Bloggs <jo@example.com> -----" get the button?** It gets none.
- **Which of these order numbers should be flagged?** None is: 482 31 for 482 13, a reference of letters alone such as XKBKNABKJ for XKBKNABJK, and 48231 when the body says "My order is 48213" under "Subject: Re: Order 48231".
- **Should a phone number be joined to an order number?** If a long line ends "My order number is 48213" and the next is "07700 900123", the right number is flagged: "theirs is 48213 07700 900123."
- **Should these count as Answered?** Each does:
  - "I've cancelled order 48213." for "Please cancel orders 48213 and 48231."
  - "The chair ships on Monday." for "Can you post it to my mum?"
  - "That scarf is sold out, so I've refunded you instead." for "The mug is chipped. Can you replace it?"
  - "It's in progress." for "Where is my refund?"
  - "I'm away until Monday." for "When will it be ready?"
  - "It's carnival this week." and "It is due on 4 January 2020." for "When will it arrive?" But "Your order is delayed until Friday." doesn't answer that.
- **Should a promise about something else defer a forgotten question?** "I'll check the stock." defers "Can you wrap it?" So does a closing "If it doesn't, let me know and I'll look into it." after the delivery date. The reply is then copied.
- **Should an email with no cards hold up the reply?** "The lid smells." and "Hi Sam I ordered a lamp when will it arrive" get none, and any reply is copied.

## 8 January 2027, a second look, at 613a126

I tried about 600 more pairs, on what the review above doesn't mention: where a sentence ends, lists in an email, questions that share a word or differ by a number, replies that only acknowledge, numbers that aren't orders, and remedies. In Chromium I also tried Ctrl+Z, the quote and **Use** buttons, a phone's width, and large pastes. Nothing panicked, and an email of 308 KB took 2 seconds to paste. The twelve bugs above aren't repeated, and the numbers go on from them.

Every case below was seen on the released page. ¶ and "copied" are as above, and ⇥ is a tab.

### Bugs, worst first

**13. An answer to one question also answers a forgotten one that shares a word.** The first question in each should be Not answered, since the reply says nothing about it, and in three of them it's about safety. The page showed "2 of 2 answered", and copied.

| Email | Reply |
|-|-|
| Is the cake nut free? How much is postage? | Postage is free. |
| Does the cake contain nuts? Does it contain gluten? | The cake does not contain gluten. |
| Is it safe for babies? When will it arrive? | It will arrive safe and sound on Friday. |
| Is the lamp in stock? How much is the mug? | The mug is in stock and costs £12. |

**14. A plainly worded request loses its card to the text beside it.** SPEC.md asks for a card for each request. Each of these replies was copied. In the first and the last, the page doesn't offer **Add a missed request** either.

| Email | Reply | What the page did |
|-|-|-|
| Please change my address to 12 Main St. How much is postage? | Postage is £5. | One card for both, Answered. With "Street", there are two. |
| My address is 12 Main St. I'd like to cancel my order. | Thanks for your email. | No card. |
| I ordered a lamp and a chair from you last week and they are both lovely¶I would like a VAT receipt | Thanks for your email. | No card. |
| Please cancel my order. On Thu, 7 Jan 2027 at 09:12, Shop \<shop@example.com> wrote:¶> It ships on Monday. | Thanks for your email. | No card. The request is counted as a question in older mail. |

**15. The items of a list get no cards.** Each item should need its own answer, as it does in "Can you tell me:¶• The price¶• The delivery date". Each of these replies was copied.

| Email | Reply | What the page did |
|-|-|-|
| Please send me:¶- a receipt¶- a returns label¶- a spare bulb | I've sent you a receipt. | One card, "Please send me:", Answered. |
| Can you tell me:¶•⇥The price¶•⇥The delivery date | Thanks for your email. | "Nothing to answer". A list that's copied from a word processor has such tabs. |
| Can you tell me:¶a) the price¶b) the delivery date | Thanks for your email. | "Nothing to answer". |

**16. "When?" is answered with no date for it, in ways that bug 5 doesn't have.** SPEC.md says that it needs one. None of these should be Answered. Each was, and was copied.

| Email | Reply | Its card shows |
|-|-|-|
| When will my lamp arrive? | Hi Jo,¶¶Happy Friday!¶¶Your lamp will arrive soon. | Friday |
| My order hasn't arrived. | Hi Jo,¶¶Happy Friday! | Dealt with in your reply |
| Can you tell me if/when it will be back in stock? | It will be back in stock soon. | Has a yes or no |
| Can you confirm the delivery day? | Delivery will be soon. | Has some details |
| What time do you close on Saturday? | We're open on Saturday. | Saturday |
| When will my lamp arrive? | Please give me a few days. | a few days |
| When will my lamp arrive? | Once it arrives, let it stand for 24 hours. | 24 hours |

**17. Repeating a request, or putting it off, answers it.** Each was Answered, and was copied.

| Email | Reply | Should be |
|-|-|-|
| Please cancel my order. | I see that you want to cancel your order. | Not answered, since nothing is cancelled or refused. The card says "Has a confirmation". |
| Can I have a refund? | I'll run the refund past my manager. | Deferred, as SPEC.md says of a promise to check. So should "I'll need to get approval for a refund." |
| How do I return it? | Please bear with us. | Not answered. The card says "Has instructions". |
| What's the tracking number? | Your tracking number is [TRACKING NUMBER]. | Not answered, since the template hasn't been filled in. |

**18. Another of the customer's numbers passes for their order number.** SPEC.md says that one that differs is always flagged.

| Email | Reply | What the page did |
|-|-|-|
| Please cancel order 48213. I paid by transfer, reference 99120. | I've cancelled order 99120. | No flag, Answered, copied. |
| Subject: Re: [#5521] My lamp¶¶Please cancel order 48213. | I've cancelled order 5521. | No flag, Answered, copied. |

**19. Two questions that differ by a number get each other's answers.** Each answer should go to the question with its own number.

| Email | Reply | What the page did |
|-|-|-|
| How much is the 2 metre cable? How much is the 5 metre cable? | The 5 metre cable is £9. The 2 metre cable is £4. | Shows £9 for 2 metres, and £4 for 5. |
| Do you have it in size 10? Do you have it in size 12? | Yes, we have it in size 12. | Size 10 is Answered, and size 12 is Not answered. |

**20. A problem is "Dealt with" by a reply that has no remedy for it.** README.md says that it takes one, so each should be Not answered. Each was Answered, and was copied.

| Email | Reply |
|-|-|
| The lid is missing. | I'll send you a photo of the lid. |
| The mug arrived chipped. | I see that we refunded your last order in November. |
| My order arrived broken. | I'll collect some more details. |

**21. Ctrl+Z stops working in the reply after the quote button or Use, so deleted text is lost.** Paste "My order is 48213. Is it oak? Can you wrap it?", type "Order 48231 is oak. A long paragraph.", and delete the second sentence. Ctrl+Z brings it back. But press a card's quote button or **Use 48213** first, and Ctrl+Z does nothing. It should undo the button's change, and then the deletion.

**22. A sentence under a quoted question answers it, whatever it says.** For "Can you gift wrap it? When will it arrive?", write "It will arrive on Friday.", quote the first card, leave a blank line for its answer, and close with "We look forward to seeing you again." The wrapping should be Not answered. The page showed "2 of 2 answered", and copied.

**23. A price or a count is taken from something else.** Each should be Not answered. Each was Answered, and was copied.

| Email | Reply | Its card shows |
|-|-|-|
| How much is postage to Australia? | Postage within the UK is £3. | £3 |
| How much is the lamp? | The bulb for the lamp is £3. | £3 |
| How many mugs are left? When will they arrive? | 1.⇥Not many.¶2.⇥Friday. | 2, for how many |

**24. More warnings are false or missed.** The first four should get none, and the last two should get the one that SPEC.md asks for.

| Email | Reply | What the page did |
|-|-|-|
| Please cancel order 48213. | I've cancelled it. The refund goes to the card ending 4242. | "You wrote order 4242". **Use 48213** then rewrites the card's digits. |
| Please cancel order 48213. | I've cancelled it.¶¶Kind regards,¶Sam¶Lamp Shop Ltd, company no. 123456 | "You wrote order 123456", from the shop's own signature. |
| When will it arrive?¶¶Jo¶Salem OR 97301 | What's your order number? | Warns that they've supplied it, "97301". |
| You sent it to my old address, 12 Mill Lane. | What's your new address? | Warns that they've supplied it. |
| My order is 48213. When will it arrive? | Just reply with your order number and I'll check. | No warning, copied. |
| My postcode is LS6 2ND. | What's your postcode? | No warning, nor for LS62AB, though LS6 2AB gets one. |

**25. Small misreadings.** "It will arrive on Sat." and "It will arrive on Christmas Eve." should answer "When will my lamp arrive?", and don't. The card for "My order (48213) is late." should have the whole sentence, and reads "48213) is late".

### For the owner to decide

README.md gives or implies each of these limits, and each could hurt a customer.

- **Should undoing a slip in the email bring back the corrections?** Paste "Is it oak? The lid smells.", add the second sentence as a missed request, and reply "Yes, it is oak." Select the whole email, delete it, and press Ctrl+Z. The text is back, but the added card is gone with no notice, and the reply is copied. **Read the forwarded email** is switched off in the same way.
- **Should the last customer's reply stay when another email is pasted over theirs?** "Hi Jo, it will arrive on Friday." stays, answers Al's "When will my chair arrive?", and is copied.
- **Is an email with another order number another email?** Set the refund aside in "Please cancel order 48213. Can you refund me?", and paste the same words with 51907 over it. The new refund is set aside too, and "I've cancelled it." is copied.
- **Should these requests get cards?** None does, and a reply that passes over them is copied: "I'm emailing to cancel my order.", "I expect a full refund.", "Change the address to 12 Mill Lane.", "I was hoping you could gift wrap it.", "If you could gift wrap it that would be great." and "Subject: Fwd: Please cancel order 48213".
- **Should these count as Answered?** Each does:
  - "We'll replace one of them." for "Two mugs arrived broken."
  - "I'll refund the postage." for "My order arrived broken."
  - "I see that you would like a refund." for "Can I have a refund?"
  - "I can't remember if it's in stock." for "Is it in stock?"
  - "We have received your request to cancel your order." for "Please cancel my order."
- **Should an order number in a link be checked?** If theirs is 48213, https://shop.example.com/orders/48231 gets no flag.
