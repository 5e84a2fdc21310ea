# Answer Every Question

Customers of a small shop often ask three things and get an answer to one. This page is a reply editor that helps a clerk to answer them all. It gives each request and each problem in a customer's email a card, and shows which of them the reply has answered so far. It also warns of a wrong order number, and of asking for something that the customer has already supplied.

It runs in the browser, with no server. It's written in Stet, whose pages are experimental, and it has only been tried in Chromium. To start it, run this in the project's folder, and open the address that it prints:

    stet run --watch

`stet release` writes the finished site to site/dist.

## An example

Paste this into **Customer's email**:

    Hi,

    It's about order 48213. When will my lamp arrive?
    Can you gift wrap it? How much is postage to France?
    The mug arrived chipped.

    Jo

    > Would you like to join our mailing list?

Four cards appear. The last line gets none, since it's quoted from older mail. Now paste this into **Your reply**:

    Hi Jo,

    Order 48231 will arrive on Friday. I'll check the postage to France.

    I'm sorry about the mug. What's your order number?

    Kind regards,
    Sam

The top bar says "1 of 4 answered, 1 deferred", and the cards show this:

| Card | Its status | What it says |
|-|-|-|
| When will my lamp arrive? | Answered | Has a date or time span: Friday |
| Can you gift wrap it? | Not answered | Needs a yes or no |
| How much is postage to France? | Deferred | You’ll still owe them an amount |
| The mug arrived chipped | Not answered | Still needs putting right: sorry alone doesn’t put it right |

A thread joins each card to its sentence in the reply. It's green for an answer, amber for a promise to check, and red for a mention that falls short. Two warnings appear under the reply:

- You wrote order 48231, but theirs is 48213.
- You ask for the order number, but they’ve already supplied it: “48213”

Press **Use 48213** to mend the first. Then replace "What's your order number?" with "We'll replace the mug. Yes, we can gift wrap it." The warnings are gone, the top bar says "3 of 4 answered, 1 deferred", and **Copy reply** copies it with no question.

## What is proved, and what is only tested

**Reading English is only tested.** The page finds requests, dates, promises and order numbers by word lists and patterns, and then guesses which clause of the reply goes with which card. It can't tell whether an answer is true.

**What it decides from there is proved.** A question about when is never answered without a date or a time span. A promise to check never answers, and lines that are marked as older mail get no card. An order number that matches none of those found for the customer is flagged, and an unfinished reply is copied only if the clerk confirms.

So a misreading can still show a card as Answered, lose a request or miss a wrong order number, as [Known limits](#known-limits) shows. What the page draws, its buttons and its saving are only tested too.

## The rules

### Using the page

- Each request gets a card that says what it needs, such as a date, an amount or a yes or no. If it lists several things, the card shows how each stands. Each problem that the customer reports gets a card too, which names its kind and needs putting right.
- If a request or a problem is unanswered or a warning stands, **Copy reply** says so first. A deferred request doesn't hold it up.
- To overrule the page, use a card's buttons to link or unlink sentences, to quote the request and answer underneath, or to set it aside. **Add a missed request** makes a card of any other sentence of the customer's.
- A link made by hand is for the whole request, even if that lists several things, and lapses if its sentence is reworded.
- All corrections go when another email is pasted in. That's taken to be so if several words replace several others at once, or if most of the customer's own writing is deleted.
- Each tab holds one email, which outlasts a reload and goes when the tab is closed.

### The rules that are proved

In these tables, a word such as "date" or "promise" means one that the page has recognized. What a clause is about, whether a word is a yes or no, where an order number starts and ends, whose date a date is, and which lines are a list of requests are all such readings. So the rule that a sentence about something else answers nothing is only tested. So are the rules on which request a plain yes is for, and on which items of a bulleted list a sentence speaks for. It's also only tested that the page hands the rules the right texts, and that reading a text never panics.

#### Proved about answers

The page links a clause *directly* if it takes it to be about what's asked, and not a passing mention. Only a direct link or the clerk's own can answer. If a request lists several things, each rule applies to each thing. The last column names the files that hold the claims.

| Rule | What's proved | Where |
|-|-|-|
| A question about when needs a date or a time span. | It's never answered without one, even by the clerk's link. A plainly told date that's linked directly or by hand is enough, unless another rule here says otherwise. | status.stet, statement.stet, review.stet |
| A date that has gone by doesn't say what's to come. | Unless the clerk links it, such a date answers only a question about the past. The one exception is that the day the goods were shipped answers when they will ship. | status.stet |
| The date of an excuse, an absence, care instructions or the shop's usual days doesn't say when goods or a refund will come. | Unless the clerk links it, such a date answers neither that question nor a late thing's card. If the clause has the real date too, the question is answered, and its card is given that one to show. | status.stet, statement.stet, problem_answers.stet |
| Nor does it say when goods will be ready or back in stock. A deadline or a party only answers a question about itself, and a greeting never says when. | Unless the clerk links it, such a date answers that question only if it's said to be that of the stock or the work. The date of a deadline, a party or a greeting answers no late thing's card, nor a question about when goods or a refund will come. It answers another "when" only if the question asks about an occasion that could be the same one, and then it's enough once it's linked directly, if it's plainly told and still to come. No other such date is given to the card to show. Telling a question about the occasion from one about the goods is only tested. | status.stet, statement.stet |
| The day that the customer will hear doesn't say when something else will happen. | The date of a message answers a "when" only if the question speaks of a contact, or names the thing that's sent. The clerk can overrule that for a thing such as an invoice, but not for a promise of news. | status.stet, statement.stet |
| A time to allow, such as "Allow 3 days", answers one "when" at most. | The page links it directly to one at most, though the clerk can link more. That isn't a question about the past, unless the clause has a date too, or is under a quote or a number. The page ensures both by checking its guess every time. Straight after a promise such as "I'll ask the courier", a time that names nothing can only say when that will be done, again unless it's under a quote or a number. | linking.stet, question_for_wait.stet, review.stet |
| A date for shipping doesn't answer for arriving, nor the other way round. | If the customer asks both about one thing, the page doesn't link a date or a time to allow for one directly to the other. It checks its guess every time. This leaves out a clause under a quote or a number, and the day that a thing such as an invoice is sent. | shipping_or_arriving.stet, question_for_wait.stet, linking.stet, review.stet |
| "How much?" needs an amount, and "How many?" or "How big?" needs a figure. | Unless the clerk links a sentence, it's answered only by a clause with that kind of value. Such a value is enough if it's plainly told and linked directly, unless it's for a job on another thing. That it's the value asked for, and isn't denied, is not proved. | status.stet, statement.stet |
| "Where is my order?" needs the order's place. | Unless the clerk links a sentence, it's answered only by a clause that puts something in a place. That the something is the order is only tested. | status.stet, statement.stet |
| Doing it to one thing doesn't answer for another. | A clause that does the job only to other things never answers, even under the quoted question, unless it's a refusal or the clerk links it. This is for a request that needs a yes or no, a confirmation, a choice, details, a date or an amount. Two nouns are two things, unless one is the other's size, colour or the like. But "it" and "your order" match anything, so **the page doesn't tell two orders apart by their numbers.** | jobs_on_other_things.stet, things.stet, status.stet |
| Each thing that a request lists in one sentence needs its own answer or promise. | The request is Answered just when every thing is answered, and Not answered just when one has neither an answer nor a promise. The clerk's link is for them all. | status.stet, review.stet |
| A promise to check is shown as deferred. | It never answers, whatever date it has, and even if the clerk links it. A request that's linked to it is Deferred, unless another clause answers it. A promise to contact someone, or to send news, counts as one, except as the next rule says. | status.stet, statement.stet |
| A promise answers only a request for that very thing. | It can answer only if the request names the thing that it sends, speaks of the same contact, or asks for a deed that it repeats. For how much, how many, where, why or how, only the first will do. A promise to contact someone else doesn't answer if it checks first or reports back. A plain promise to make the contact or send the thing that's asked for is taken to do what's asked. | promises_asked_for.stet, contacts.stet, status.stet |
| A signature answers nothing. | Nothing in it answers or defers a request, unless the clerk links it. | review.stet |

#### Proved about problems

| Rule | What's proved | Where |
|-|-|-|
| An apology alone never answers a problem. | Unless the clerk links a sentence, it takes a remedy that's given or refused, or a late thing's date or place. A wrong charge takes money back, or word on the charge. For any other problem, the remedy can't name only other things. A remedy that's given, could be for the problem and is linked directly is enough, unless it's in a promise to check. | status.stet, problem_answers.stet, remedy_fit.stet |
| Nor does it answer a request for a remedy. | Unless the clerk links a sentence, a request to put a problem right takes one of these: the remedy given or refused, another in its place, word on the charge, a plain yes or no, a yes on terms that the customer can meet, the undoing of their own slip, the steps for a "How do I…?", or a late remedy's date or place. If it asks when, it takes a date. | status.stet, remedy_request_answers.stet, email.stet |
| The remedy that's asked for is enough. | Given or refused, it answers once it's linked directly, and so does a yes on the customer's terms. This leaves out a request that asks when, a promise to check, a yes that asks something back, and a remedy for another thing. A yes that waits on the shop never answers by itself. If the request asks only for money, goods or a voucher aren't taken for that, though they can be offered in its place. | status.stet, remedy_request_answers.stet |
| Asking for more about a problem defers it. | A direct ask for more never leaves a request for a remedy Not answered. An ask only for details that its card has as supplied defers nothing. That an ask defers a problem's own card is only tested, and so is giving the card the email's details. | status.stet, problem_answers.stet |

#### Proved about cards

| Rule | What's proved | Where |
|-|-|-|
| Questions and problems in quoted older mail are ignored. | No card overlaps a line that's marked as older mail. Every line that starts with `>` is marked, and so is all from a divider such as "Original Message" down. | email.stet, quoting.stet |
| The customer's own lines aren't ignored. | No line is lost, and any other is marked only if it's part of a "… wrote:", or is at or below a "From:" or a "… wrote:" that could open older mail. Telling whether one really does is only tested, and a mistake there hides the rest of the email. | quoting.stet |
| Every request has a card. | One goes without only if it's in older mail, only tells a problem, or is let off by one of the next two rules. | email.stet, review.stet |
| A request in the subject line has no card if the body asks the same. | It loses its card only to a request in the body that keeps one, needs the same kind of answer and is in the same tense. That request also has all the subject's terms, or is worded alike, or has an "it". That a repeat does lose its card is only tested. | email.stet, repeated_subject.stet |
| A plea such as "Please sort this out" has no card if a problem's covers it. | It loses its card only if a problem that's told before it has one, or has a request that stands for it. That it does lose its card then is only tested, and so is the fact that a lone "Please help" gets one. | email.stet, covered_pleas.stet |
| Every problem has a card, or a request that stands for it. | Two tellings share a card only if they're of one kind (late and missing count as one) and could be about the same goods. A request stands for a problem only if it asks for a remedy that could be for it, asks to undo the customer's own slip, or asks when or where and the problem is lateness. That such a question is about the late thing is only tested. | email.stet, problem.stet, remedy_requests.stet |
| A colleague's note counts for nothing while the forwarded email is read. | The first forward line and all above it are blanked, and all below it is kept. So the cards, order numbers and details are the same whatever the note says. That the rest reads as it would if pasted alone is only tested. | forwarding.stet, quoting.stet |
| Until the clerk chooses, every email is read from the top. | Nothing is blanked until then, and no edit makes the choice. It goes when no forward line is left, or an edit is taken for another email. Making or undoing it clears the corrections and changes neither text. That it outlasts a small edit is only tested, and so is dropping it when another line takes its line's place. | forwarding.stet, desk.stet |

#### Proved about warnings, corrections and copying

| Rule | What's proved | Where |
|-|-|-|
| An order number that differs from the customer's is always flagged. | If the page has found a number of theirs, each order number in the reply that matches none of theirs is flagged, and no correction silences that. One that matches is never flagged. Two match only if they're the same, but for a prefix of letters that one leaves off. **If the page misses their number, a wrong one goes unflagged.** Flagging a bare code that isn't called an order is only tested. | warnings.stet, review.stet, order_numbers.stet |
| The customer's own number comes first. | If the page finds an order number in their own lines, it keeps one with those digits as theirs, and takes none from older mail. A number that they disown is never theirs, and is flagged unless it's written so that it matches their own too. | email.stet, warnings.stet, review.stet |
| Asking for something already supplied gets a warning. | Each ask for a detail that was found in the email gets a warning, which cites a detail of that kind. No other ask gets one. The order number in the customer's own lines counts as supplied. | warnings.stet, review.stet, email.stet |
| The clerk's corrections are obeyed. | A sentence that she links is linked, and one that she unlinks isn't. Her link answers anything but a "when", unless it's to a promise. Just the requests that she set aside are set aside. Her latest word stands, and changes no other correction. **All this holds for the texts as they are:** sentences in the same words are told apart by their order, so adding or deleting one can move a correction to another. Adding a missed request is only tested, and so is dropping the corrections for another email. | review.stet, corrections.stet, status.stet |
| An unfinished reply is copied only if the clerk confirms. | A reply is ready just when it has no warning, and every card is answered, deferred or set aside. So **if the email has no cards, any reply with no warning is ready.** The page copies only after it has found a reply ready or the clerk has confirmed. That proof rests on Stet's experimental model of a page. | review.stet, app.stet |

### Where the brief is silent, or wording can't settle it

#### Which requests get a card

- A request may follow a greeting with no punctuation. Up to four words of a name, and a listed pleasantry such as "hope you are well", may come between. After anything else, as in "Hi Sam I ordered a lamp when will it arrive", it has to be added by hand.
- A sentence that asks for several things to be done, or for a price and a date, gets a card for each. Each further verb has to be a listed one.
- The body asks the same as the subject if it has all the subject's words or a shop's other words for them, leaving aside those such as "please" and "date". It may add a reason, and it may name a thing if the subject only names a job, as "Refund please" does. Its "it" is the subject's thing if nothing comes between, or the order if the sentence before speaks of that. An order number matters only if the customer gives two. Anything else keeps both cards, as "When will my order arrive?" above "When will my lamp arrive?" does. So does a subject that lists more things than the body. But "Delivery date?" names nothing, so any question about when some goods will come takes its place. **Add a missed request** brings the subject's card back.

#### Older mail

- Older mail gets no cards, even by hand. So a question below an old email that has no `>` needs the line above it deleted first. A forwarded email is older mail too, until the clerk chooses to read it, as the next section says. The page says how many questions it ignored.
- A "From:" line opens older mail if it has "Sent:" under it, or a subject with a date or a "To:", and there's writing above it. With only a subject, or only an address and a date, it takes a sentence above it, so a contact form's headers under a title hide nothing. A "… wrote:" needs a date, an address or a rule of dashes, so "Sam wrote:" alone hides nothing.

#### Forwarded email

If what's pasted has a "Forwarded message" or "Begin forwarded message:" line, **Read the forwarded email** shows above the cards. Until it's pressed, the line is a divider like any other.

- Once it's pressed, all that's below the first such line is read as if it had been pasted alone, headers included. The line and all above it are the colleague's note, which is greyed. Nothing in the note gets a card, even by hand, or counts as the customer's order number or details, or as an ignored question. The text of the email and of the reply stays as it is.
- **Read from the top** undoes that. Pressing either button clears the corrections.
- The choice outlasts a reload and small edits. It goes when another email is pasted in, which is told as it is for corrections, with the note no part of the customer's own writing. It also goes when the line is deleted, even if there's a second, or when another such line is put above it. Those two keep the corrections, as any edit does.
- **A forward that has no such line gets no button,** so its top still has to be cut off by hand. That includes one with only "Original Message", a "From:" or a "Fwd:" subject. The words have to be alone on their line, but for dashes and the like, and with no `>`. Headers that a phone runs on in the same line are part of the note.
- Older mail inside the forwarded email is still ignored. That's all from a second such line down, so an email that was forwarded twice needs the first line deleted. It's also any line with a `>`, even if the colleague's mailer put one before them all.

#### The signature

- A signature runs from the sign-off to the end. A sign-off is a closing such as "Kind regards", a `--` line, a bare "Thanks", or failing those a name on its own line. A thanks doesn't count if it opens the reply, shares its line or comes before another sign-off, so long as more of the reply follows it and not a name. So a lone "Thanks!" or a heading such as "Blue Mug" hides what's below it until a closing is written, and a footer with no sign-off or name above it is missed.
- After the sign-off, a P.S. and what's written under a quoted line are part of the reply, to the end of the paragraph or a line that isn't a sentence. Link anything further by hand.

#### Which thing is meant

- Two names match if they end in the same noun and one only adds words to the other, so "the lamp" is "the desk lamp" but not "the lamp shade". This goes for the things of a job, a question and a remedy, and for occasions. "It", "a new one" and "your order" match anything, though "the chair on your order" is just the chair.
- **The page doesn't know what things are, or which words mean the same.** So these need linking by hand: "the light" for "the lamp", "your initials" for "Can you engrave the ring?", "It contains almonds" for "Does it contain nuts?", "The top is oak" for "Is the table oak?", and "a new teapot" for "The lid is cracked". Nor does it know when one word means two things, so "Wash it by hand" still answers "Is it hand made?"
- A job is done to the things named straight after its verb, or else to the subject of "has been cancelled", and a refund to what it's "for". In a request, "it" is whatever the sentence before names, if that opens with "The" or says what was ordered or bought. That name stops at a listed verb, or else by the first word in -s, which is taken for the verb of an "it" and the noun of a "them". So an unlisted verb with no -s, as in "The cake sank", still passes for the name, and the answer needs linking by hand.
- A clause that doesn't name the thing or the order, such as "Yes" or "The refund takes 3 days", doesn't answer if the reply last did that job to something else. Nor does a bare yes if the reply only goes on to do so, without an "also" or a "too". A quoted line or a number starts afresh, and a refusal such as "No, I can only cancel the chair" still answers.
- The page doesn't look for what a reply's first "it" means. A question about when or how much is held to the rules on jobs if it names a job, as "When will you refund the lamp?" does. "We will deliver the chair on Friday" doesn't answer "When will the lamp arrive?" either, though that's only tested.
- What's said of one thing doesn't answer for another, even after a "Yes". A question's thing is its subject, or what "you have" or "sell", or for an "it", what the sentence before asked about or brought up. A clause's is its subject, or what "we have", and its "it" goes on about the clause before. "It" and listed words such as "the fabric" match anything. A thing that's named in any other way is missed, and the clause may then answer.
- A clause that answers one question answers a second only if it names what that asks about, or has the date, amount or the like that it needs. A listed word such as "free", "safe" or "contain" isn't enough, so "Postage is free" leaves "Is the cake nut free?" With no yes or no, such a word doesn't answer even a lone question if it's said of something else.

#### Yes and no

- A yes-or-no question needs no literal yes or no. Unless it asks for a problem's remedy, any statement on its subject will do, so "Dogs are welcome" answers "Can I bring my dog?", and so does "The chair ships on Monday" for "Can you post it to my mum?"
- "Not yet", "Not any more", "We do" and the like count as a yes or no if they open a clause and nothing follows before a pause, so "Not sure" and "We do apologise" don't. They need listing, so others are missed. "We do" doesn't answer "Is it oak?"
- A word such as "no", "happy to", "definitely" or "I'm afraid" is a yes or no only if nothing else is said with it. It may have listed words that point back to the question, as in "We'd be happy to do that", or a name, a reason or terms. So "Happy to help", "No signature is needed" and "Of course, do get in touch" answer nothing, and nor does such a word after "any other questions" or "anything else". **With any other wording it has to name what was asked,** so "It's pine, I'm afraid" needs linking by hand for "Is it oak?", as "Of course, I'll use blue paper" does for "Can you wrap it?" "Yes" and "No," always count.
- A bare yes or no has no date, so it never says when. One that could go with two questions answers neither, unless it repeats the first word of one. But one such as "Yes, of course" or "That's all done" answers all the yes-or-no requests and jobs from one sentence, if no other that could take it is still open, or it's under their quote. If its paragraph goes on to one of them, as in "Yes. We can wrap it", it's only for that one. It's for none after another answer in its paragraph, or before a "but" or a promise that names nothing.
- A short yes or no, or a "That's done", that opens a paragraph answers the only request that it could be for, even if the reply goes on to answer or defer a question about a date, an amount, a size or a place. That may be in the next sentence, on the next line or after an "and", but not after only a comma, so "Yes, it will arrive on Friday" doesn't answer "Can you gift wrap it?" A greeting may come first, but no other answer. "No problem", "Of course", "Certainly" and the like may be only politeness there, and don't count.
- A yes before another answer doesn't count if it could be for the question that follows, or for another that's still open, as it could for any that doesn't start with its "when", "where", "how", "what" or "which". The same goes if its paragraph later answers a question that it could be for, with no yes or no of its own. But "Yes, we do" is for a "Do you…?" and not for a "Can you…?" An answer that names nothing, such as "It's £4", doesn't show which question follows, so a yes before it goes to the only yes-or-no question all the same. A promise after "Yes, and" has to speak of a date, a price, a size, a place or the post, or else the whole is deferred.
- "Yes, it's £40" at the start of a paragraph answers what "Yes. It's £40" would: the question that the yes is for, and a "How much?" that names nothing else. It doesn't give the price if the yes-or-no question has a price of its own, as "Is it £40?" does, and nor do terms such as "Yes, if you spend £40".
- A "both" or "neither" answers two requests if its clause fits just those two, leaving out a third that's answered or deferred already. With more it answers none. It isn't read so if one of them has a list, after a "not", or before another noun, as in "both colours". "Both are attached" answers for papers such as a receipt or a label.

#### Dates

- "Soon" isn't a time span, but "a few days" is. A date that's denied or doubted, as in "Friday isn't possible" or "It's unlikely to come by Friday", is no answer.
- A request for "the delivery day", or for "if/when" something will happen, needs a date. "Can I choose the delivery day?" needs a yes or no.
- To ask when they'll get, have or can expect some goods, or when those will come, is to ask when they'll arrive. The goods need a "my" or a "the", and nothing after their name such as "back" or "repaired". Money, papers, messages and visits are told from goods by a list, so one that isn't listed is taken for goods, and a photo or a catalogue never is. An "it" is goods if its question or the sentence before names something, and none of those. "Your order will arrive on Friday" doesn't say when an invoice, a quote or a reply will.
- A date has gone by if the last verb before it is in the past, or with none, the first verb after it. So has the date of an order, and a time that's "late", "ago" or "since". Today's date plays no part. "Delivery was moved to Friday" therefore needs linking by hand, while "It is due on Monday" counts even if that Monday has passed. A question is about the past only if its own verb is, or it asks for the date of the order.
- In "on Friday (time tbc)", the day is an answer and only the hour is deferred, unless the question is "What time…?" The aside has to be about the time or the slot, and follow a day. "Friday (tbc)", "3pm (time tbc)" and "Friday (price tbc)" are deferred whole.

#### The date of something else

- A date is that of something else if it follows a listed circumstance in its clause, such as a strike, delays, an apology or being away, or a "The courier is", "I'm" or "There are". So is one just before such words, as in "This week, the post is slow" and "Monday's strike". It's the goods' own again once the clause comes back to them in listed words, such as "will arrive", "post it", "allow" or "so Monday". An excuse in other words, such as "It's carnival this week", is missed. Wording that could be either falls short, as "It will arrive after the strike on Friday" and "I'm away until Monday, so I'll post it then" do, though "I'll post it when I'm back on Monday" answers. A time in care instructions is the date of something else too. It's a span after listed words such as "let it stand" or "Once it arrives,", or just before those such as "before use".
- The usual days are those such as "Fridays", "every Friday" and "Monday to Friday", and any weekday or hour after a "We deliver" or "Orders go" that doesn't name the customer's goods. So "We ship on Monday" falls short, while "We ship it on Monday" and "We ship tomorrow" answer. "We issue refunds on Fridays" answers no late thing.
- The date of an excuse, of care or of the usual days still answers a question about the shop's days, an absence or a strike, unless it has an "it" or a "my", as "When do you deliver my lamp?" does, or could be about the goods, as "When can you deliver?" could. It doesn't answer when goods will be ready, repaired or back in stock, unless it follows listed words for that, as in "We're restocking on Monday". Any other question about when, such as "When can I collect it?", takes it, but doesn't gain one that it shares no word with if goods or a refund are awaited as well.
- The customer's own deadline and the day in a greeting say nothing of when goods will come, and answer no late thing, unless the clerk links them. They take listed words, such as "you need it by", "your party is on" and "Happy", so others are missed. **A date that could be either falls short,** so "I know you need it by Friday, and it will be there by then" needs linking by hand. Part of an address, as in "Flat 2/1" and "14 May Road", is no date at all.
- The date of a deadline, a party or another listed occasion answers a question that asks when that very one is, and its card shows that date. It has to be the question's one subject, as in "When is the deadline for Christmas orders?", so "When is the party cake due?" isn't such a question, and nor is one that stands for a problem. "The party" may be the launch party, but "the Christmas party" isn't. "Your deadline" and "your party" are the customer's own, and only answer a question about "my" or "our" one.

#### A time to allow

- A time to allow, or the time that something takes, is for what its own clause names. Failing that, it's for the last thing that the reply spoke of: a question about when, the post, a job such as a refund or wrapping, or a promise. It answers that thing's question about when and never a second, and none if two fit equally. After a promise to check, it's the time that the checking takes. Plain facts, reasons and asides such as "I'll email you to confirm" are passed over.
- If nothing has been named, a time to allow answers the email's only question about when. If something else has, as in "I've cancelled it" or "We have it in green", "Please allow 3 days" needs linking by hand, while "It takes 3 days" is linked like any other sentence. A second wait under the same verb is a clause of its own if it says what it's for, as in "Allow 2 days for the lamp and 5 days for the refund". It needs its own "days", and if the sentence goes straight on to a promise to check, the whole is deferred.
- A question about the past, such as "When was it sent?", isn't answered by a time to allow alone, unless that's written under the quoted question or its number.

#### Shipping and arriving

- If the customer asks about only one of the two, a date or a time to allow for either will do. So a date of dispatch answers "When will it arrive?", unless it's in the past tense.
- If they ask both when a thing will ship and when it will arrive, a date or a time to allow answers only the one that it's for. "When was it sent?" counts as asking about shipping. Two questions are about one thing if they name the same one, or one says "it" or "my order". A promise to check one defers just that one, and "I'll ask the courier" defers both.
- A date is for the last word about shipping or arriving before it, or else the first after it, so "It ships on Monday and will arrive on Friday" answers both, and each card shows its own. With no such word it goes by the paragraph so far, and failing that answers neither, as "The courier is booked for Monday" does. A time to allow is for the one that its clause names. One that's counted from dispatch, or follows "It has been posted" or "It will arrive", is for arriving. One that names both, or only says "shipping", answers neither.
- "When will it ship and arrive?" is one card that lists the two, and needs a date for each. A bare time to allow is for arriving. If it lists things too, the card only follows those.
- The day that the goods really were shipped answers when they will ship, whether or not arriving is asked too. It takes a past verb such as "was sent" or "went out", with the date in the same clause. So "should have shipped", "I think it was sent" and "I sent you an email" don't count, and "On Monday, it was sent" needs linking by hand.

#### Where the order is

- Only a clause that says where the order is answers a question about that, even under the quoted question. It has to put the order in a place or on its way, with no more between them than words such as "is still" or "was left". So "will be at", "isn't at" and "was sent to" don't count. The order is "your order", "it", "your lamp", a thing that the question names, or no subject at all, as in "At the depot". "The lamp" also does if it's with the post, but the shop, its staff and a message never do. It answers the one open question about where the order or the goods are, even beside a date, and neither of two. "Where is it?" is such a question if the sentence before speaks of the order, and "Where is my gift card?" is taken for one too.
- A place is a name with a capital, a listed one such as a depot or a porch, or what follows "at the", "with our" and the like. So "in progress" and "in the queue" aren't places, and one that isn't listed, as in "in the kiln", needs linking by hand. Any "is in" will do for a where-question that isn't about the order, so "It's in progress" answers "Where is my refund?" The page can't tell a place from any other name, and takes "it" for the order unless the clause before is about the shop, as in "Our shop is shut. It's in Leeds."
- A question about where the order is takes nothing from a request before it, nor from a sentence about a refund or another job. After "My lamp is late", it's about the lamp.

#### What counts as a promise to check

- A promise to check may be anyone's but the customer's, and may be worded as "I'll do a stock check" or "It will be investigated". "It will be checked and posted" isn't one.
- A promise to contact anyone but the customer, or to go and look, is a promise to check. Whatever follows a verb such as "ring" or "email" is taken for someone else, unless it's "you", goes "to you", or is a listed thing such as an invoice. So "I'll email the pattern" can be deferred wrongly, and a verb that isn't listed is missed. The promise does answer a request for that very contact, or for a deed that the promise repeats, as in "I'll ring the warehouse and cancel it". It's still deferred if the customer wants something found out, or if the clerk promises to check or to report back.
- "I've asked", "contacted" or "chased" someone is a promise to check too, but an answer after it counts if it has its own subject or a "they say", as in "I've chased the courier and it will arrive on Friday". The contact is still marked as deferred beside it. A clause with a word such as "hear", "reply" or "call" is taken for when the clerk will hear, and one that follows an "if" or a "make sure" for what she asked, unless it has a "they say". A bare "it will take 3 days" is the time that the chasing takes. Those are deferred, and have to be reworded.
- A promise that the customer will hear later is a promise to check too, as in "I'll call you", "You'll get an email" and "We'll have a date for you". A way of saying it that isn't listed, such as "We'll sort it out by phone tomorrow", is missed. Wording that could be either, such as "The driver will call on Friday" or "You'll have a delivery slot on Friday", is deferred. Such a promise answers a request for that contact, by the same means if one was named, and a question about when they'll hear. A request for the news itself, such as "Can you email me the delivery date?" or "Let me know when it's in", is read as a question about when, so it's deferred.
- A question doesn't ask for a contact that it only supposes, as "When will it arrive if you ring the courier?" does, so the promise defers it. That also defers "Would it be all right if you ring me?", unless it says "could ring". Likewise, a promise of word that comes with a thing defers a question about that thing, such as "Is VAT on the invoice?"
- A promise to send a thing, such as an invoice or a photo, defers nothing. Its date answers only a question that names the thing, unless the clerk links it. What's "sent", and isn't listed or said to go by email or text, is taken for the goods.

#### What a promise defers

- A promise to check, or that the customer will hear, defers the requests that it shares a subject with. A promise of news defers none that's about another subject, and one to check a price, a delivery date or a job such as a refund defers no request about something else, unless that asks why or how. "I'll check the stock" and "I'll ask the courier" may defer any, though the courier goes first to a question about the post.
- A promise about when something will arrive or be sent defers the question about that thing. One about the refund never defers the goods, even for "When will it arrive?" Nor does a word that only says how or when the promise will be kept count as its subject, as "ring" and "Friday" don't in "I'll ring the courier on Friday". Any other word that it shares with a request does, even by chance.
- A promise that names nothing defers one request, or what's left of one list, so that it can't hide others. "I'll look into the rest" defers all that are left.
- An answer beside a promise that the customer will hear counts if it's a clause of its own, as in "I'll post it on Monday and text you", and so does a "Yes" before it, unless the promise has a word such as "if" or "know". A date inside the promise, or in a condition on it, doesn't. So "I'll text you to confirm that it will arrive on Friday" and "When it ships tomorrow, I'll text you" are deferred, and have to be reworded.
- If a request has both an answer and a promise, it's answered, and the promise is still marked as deferred beside it.

#### A list in one sentence

- A request lists things if each has its own "the", "a", "my", a number or the like, or is one word that shares the first's, and the last follows an "and". So does a "they" or "them" after a list of what was ordered or bought. It keeps one card, which is Not answered while any thing is, and otherwise Deferred while any is. "The salt and pepper mill" is one thing, and so is a list in a reason. Only a request's first list is seen.
- Days, names and single words make a list with no "the", as in "Saturday and Sunday", "France and Spain" and "lids and handles". So do the qualities after an "is" or "are" in a yes-or-no question. Colours that an "and" joins stay one thing, since "black and white" may be, though one that isn't listed, such as taupe, is taken for a second. "Salt and pepper mills" and "orders 48213 and 48231" are no list, so either half answers them.
- A day is answered for by its name, by a range that takes it in, or by "every day". "Only on Saturday" and "Monday to Saturday" leave Sunday. A quality needs one of its own words, a "both", or a yes or no that names no other. A measurement needs a figure beside its name or a word such as "wide". With no names it takes a row with a figure for each, as in "80 x 120 cm", whose order the page can't check.
- A clause speaks for the listed things that it names, by their noun, or by what tells two with the same noun apart. One that only stands beside the answer doesn't count, as in "the postage on the lamp" and "The lamp will come on Friday and the chair soon". "So is the chair" and "including the chair" share the answer before them, and "but not the chair" is a no, though it's no date or price.
- A clause that names none speaks for them all if it says "both" of two, "everything" or "your order", or is a fresh promise to check. Otherwise it goes on about what the reply last named, or all of them if that's nothing, and "they" is all that have been named. So in "The lamp is ready. Delivery is on Friday", the chair is left. An apology only counts for an "it", and so does an earlier paragraph on another matter. A bare yes is just for what the reply goes on to answer for, unless that says "also" or "too". "One of them" is for none, and so is "the lamp" if two lamps are listed.

#### A bulleted list

- Each item of a list under a request gets its own card, in place of a heading such as "Please send me:", which it's read as completing. The heading needs a colon, a "these" or "the following", or to break off as "Please send me" does. **Each item needs a bullet, a dash, a number or a letter,** so plain lines are no list. Nor is an address, what was ordered or bought, a choice or some reasons, which are told by listed words in the heading, or by a street or a postcode. A bare yes answers all the items, unless the reply answers some by name, or speaks of only some.
- "Them" and "everything" speak for every item, "both" for a list of two, and "one of them" for none, in a promise to check too. A sentence that does what the heading asks in its own words answers them all, as "I've updated your details" does. If the heading has no name for the list, as in "Please refund these:", that sentence can't bring up anything else, so "I've refunded you in full" answers, and "I've refunded £40" doesn't.
- **A sentence that names no item is never taken for just the first.** Its "it" or "them" goes on about the items that the reply has named, and failing that an "it" answers none. A "them" answers none if it could be another request's things, as "I've sent them" could after "Where are my mugs?" These need linking by hand to each item: "I've sent all three", "I've refunded the rest", "the lamp" if two lamps are listed, and "They take 3 days to arrive", since a time to allow answers one "when" at most. Items that differ only by a number, such as two orders, are told apart by it. Under a heading such as "Can you tell me:", each item is a question of its own, and only a promise speaks for them all.

#### Order numbers

- The customer's order number is the one in their own lines, or else the one in the older mail. If there's none, only a number that they disown is flagged.
- A number that's called an order is one wherever it stands, as in "Can order 1042 be cancelled?", "My order is 52" and "482 is my order number". It isn't if "order" is a verb, as it is after "I" or "like to". After "will", "can" or "please", it's a verb unless the number goes on to a listed verb such as "be" or "arrive", or is the subject of a question and has no plural after it.
- A number is disowned if their own lines say that it isn't theirs, correct it with "mine is" or the like, or set it against another with a "not". It's then not theirs anywhere in the email. Other wording is missed. Two orders both count in "I got order 48213 but not order 48231" and "Please cancel order 48213, not order 48231". "I'm asking about order 48213, not order 48231" disowns the second, unless they've listed the two with an "and".
- An order number may mix letters and digits, or have a prefix of up to five letters and then a space. Without capitals, that has to follow a label such as "order" and not be a common word, so "order web 1042" is found, but so is "order lamp 3000". A number runs on over hyphens, and over a dot, a slash or an underscore to more digits or a short suffix, so 48213/A is neither 48213/B nor 48213. Only "orders 48213/48214", with the plural and parts of one length, is two. It also runs on over one space or a line's wrap to a further group of three or more digits. A shorter group is no part of it, so only the 482 of "order 482 13" is compared. Nor is a size, a percentage, a date, or "100 days" after their own number, but "order 48213 100 mugs" is flagged. A single digit needs a "#" or a "no.". The number of a flat or a room is no order's. If nothing in the email is called an order, a code such as "ISO 9001" may be taken for one.
- Capitals, dashes, dots, slashes, a prefix's space, and the spaces or wraps between groups don't count as a difference. Nor does leaving a spaced prefix off, on either side, but one that's joined on, as in AB-1234, can't be left off.

#### Asking for a detail

- The reply asks for a detail with a question, an order such as "Please quote", an "If you send", or a list under one of those. The shop's own address isn't asked for, and nor is a number to put on a form or in a parcel.
- Details other than the order number count as supplied only if they're in the customer's own lines, since older mail may have the shop's address.

#### Finding problems

A problem is a statement in the customer's own writing that something is damaged or faulty, the wrong thing, missing, late or wrongly charged.

- It's found by listed words, or by a contrast such as "I ordered green, you sent blue". Others, such as "It smells", are missed, and **Add a missed request** gives those an ordinary card. The page can't tell whose fault or whose goods it is, so "I ordered the wrong size" and "My phone is broken" get cards. A late reply or a missing receipt gets none, and nor does a "Re:" subject.
- One inside a question or a request gets no card, as in "Why was I charged twice?", unless it's a clause of its own, as in "Please call me, as it's broken". "It's broken, please help" has only the problem's card. "It might be faulty" is only supposed, but "I think it's faulty" counts.
- A problem is over if a later clause says in listed words that it has come, been found or been put right. "It arrived late" still gets a card. A whole parcel that's missing or lost counts as late.
- Two tellings are one problem if they're of one kind and could be about the same thing, so "cracked and scratched" is one, and "My order is damaged" gives way to "The lamp is cracked". "The other one" and a second order number are another thing. "The lamp and the chair are broken" gets two cards.
- A plea is one of the listed ways to ask for nothing in particular, such as "What can you do?" or "Please sort this out". Any more, as in "by Friday" or "about the postage", makes it definite. It has no card if it follows a problem, and all that's between keeps to that problem: remarks with an "it", the thing's name, a photo, an order number or a listed feeling, and requests that stand for a problem. So it keeps its card after "I've also forgotten my password" or "Do you sell plates?", and before the problem. **Add a missed request** gives it one anyway. "Please help" and "Please advise" get a card only if nothing else in the email has one. Beside any other request they're taken to be about that.

#### A request that stands for a problem

- A request stands for a problem if it asks for a remedy that could be for it, or when or where the late thing is. If it could be for two, it stands for the only one in its sentence or since the request before, for the two if it says "both", and otherwise for neither. To return or cancel something is no listed remedy, except as the next rule says, and "When will my lamp arrive?" doesn't stand for "My order is late". Adding the problem's sentence brings its card back.
- A wrong thing is the customer's own slip if they say so in listed words, such as "I ordered the wrong size", and nothing else that they say of it could blame the shop. "My husband ordered" and "It's too small" aren't enough. A request to change, cancel or return it then stands for it, as a request for a remedy would, and needs that done, allowed or refused, or a plain yes or no. It doesn't if it's for something else, such as the address, if it asks when or how much, or if its "it" follows another problem or "I also bought a lamp".
- A request for a remedy that stands for a problem, or tells one as "Can you replace my broken lamp?" does, needs the remedy that it names, in the words that a problem's own card would take. Others, such as "I've requested a refund", need linking by hand. A refusal answers it even for a wrong charge. A promise to call about it only defers it. A label or a receipt that's listed with it is answered for like any other thing.
- A different remedy counts only with an "instead" or a "can only" in its own clause. It has to name the request's goods, or share a word with the request, or be under its quote, or else name none. One that names none goes by the problem that its paragraph last named, and failing that answers only if it could be for no other problem, and nothing else asks for a remedy or to change, cancel or return something. The page doesn't know what things are, so "That scarf is sold out, so I've refunded you instead" answers for a mug if the email has no scarf. A request that lists things takes only the shared word or the quote.
- The "one" of "I'll send one" is the replacement that's asked for, unless the email has a missing thing, a second request for a replacement, or a request that names another thing after an "a" or a verb such as "have" or "send". Only a few such things, like a call or a discount, are known not to go by post. It then needs linking by hand, even after "Sorry about the mug", unless it's under the request's quote or number, or its clause shares a word with the request.
- A yes to such a request has to stand alone in its clause, or go on in listed words such as "we'll do that", or to terms. So "Yes, we did", "Yes, I'm so sorry" and "Yes, of course, that was our mistake" fall short, while "Of course, I'm so sorry" and "Yes. That was our mistake" answer it. "Yes, it is" only answers an "Is…?" A no may give its reason, unless that admits the fault.
- The customer's terms have to follow straight on from the yes. They are an "as long as" or a "provided" about them or their goods, a time limit, or the goods' coming back. An "if" or a "must" may just as well explain the fault, so it takes a listed word such as "unworn" or "receipt", and "Yes, if it's still clean" needs linking by hand. What they should do next, as in "just send it back" or "just send us a photo", counts even after an admission. A yes waits on the shop if a condition in its sentence has a manager or the like, or an approval or an inspection that isn't the customer's. So "Yes, once we have it back and have checked it" falls short.

#### What puts a problem right

- A refund could be for any problem, and credit or a replacement for any but a charge, though only money or credit makes up for a late refund. A repair is only for damage, and a collection for damage or a wrong thing. Sending is for what's missing, or for the thing that was really ordered. If the customer only says "my order", any goods will do.
- A remedy that's in doubt, as with "might", "normally" or "if my manager agrees", doesn't count, and nor does "We'll sort it out". One that waits on the customer, as with "if you send it back", does. A refusal doesn't settle a wrong charge, and nor does a voucher.
- A remedy that names nothing is for the only problem that it could be for, or else the one that its paragraph last named, or that it's quoted or numbered under. Problems that are answered already, or that a request for a remedy stands for or tells itself, still count as ones that it could be for. It takes "both" to answer two, so "them" and "everything" answer none, and nor does "We'll replace it" for a lamp that's both late and broken. But if a request asks for that remedy, it's the request's. It then goes to a problem only if the reply has turned to that, and it's under its quote or number, says "also" or "too", or the request was for another thing.
- A date or a place that names nothing answers a late thing only if its paragraph last named that, or nothing else is awaiting one. "Your refund will arrive soon" answers a broken lamp, but not a late refund.
- A promise to check, or an ask for more, defers the problems that it names, or else just one card. An address is a detail only of what's late or missing, a size or a colour only of a wrong thing, and a phone number or an email address of none. Any other question for a fact, such as "Where does it leak?", defers too, since the page can't tell whether that's been supplied.
- An apology, sympathy or an excuse shows on the problems that it names, or else on all that are open. It needs a listed word to show, but answers nothing either way.

## Known limits

These are faults in today's page. The first four can hurt a customer most.

- **One order answers for another.** "I've cancelled order 48214" answers "Please cancel order 48213", and there's no warning if both are the customer's.
- **A payment reference passes for the order number.** After "Please cancel order 48213. I paid by transfer, reference 99120", "I've cancelled order 99120" isn't flagged. A ticket number in the subject passes too.
- **A request is lost after "Main St."** "My address is 12 Main St. I'd like to cancel my order" gets no card. One can also be lost after a long line with no full stop, or on the same line as a "… wrote:".
- **Ctrl+Z stops working in the reply after the quote button or Use.** Delete a paragraph and press **Use 48213**, and Ctrl+Z won't bring the paragraph back.

A card can show Answered when it isn't:

- Repeating a request or putting it off can answer it, as "I see that you want to cancel your order" does "Please cancel my order". So can a template that hasn't been filled in.
- A problem can be dealt with by no real remedy, as "The lid is missing" is by "I'll send you a photo of the lid".
- Part of a job can pass for all of it, as "We'll replace one of them" does for "Two mugs arrived broken".
- A price or a count can be denied, or be for something else. "Postage within the UK is £3" answers "How much is postage to Australia?"
- A time can be for something else. "Please give me a few days" answers "When will my lamp arrive?"
- Two questions that differ only by a number get each other's answers. "Yes, we have it in size 12" answers the one about size 10, if that comes first.
- A number in the reply counts the cards, and not the customer's own numbers. After "1. Is it oak, and can you wrap it?", the reply's "2." answers the wrapping.
- Any sentence under a quoted question can answer it, even "We look forward to seeing you again".
- A yes can go to the wrong question. For "Is it oak? Can you tell me how much it is?", "Yes. It's £4." answers both.
- The last reply stays when another email is pasted over the first. "Hi Jo, it will arrive on Friday" then answers the next customer.

A request can go without a card, and an email with no cards holds up no reply:

- Some wording is missed, such as "I expect a full refund". So is a second request that leans on the first, as in "Do you ship to France and at what cost?"
- The customer's own writing can be taken for older mail, as all is that follows "On Monday the courier wrote:". The other way round, a question in older mail gets a card if its "… wrote:" is wrapped over three lines.
- "Forwarded message from Jo Bloggs" isn't taken for a forward's line, so it gets no button.

A warning can be missed or false:

- An order number isn't checked if it's all letters, or is in a link such as https://shop.example.com/orders/48231.
- Another number can be taken for an order's, as in "the card ending 4242", and **Use** then rewrites it. In the email, so can a quantity, a ZIP code or a phone number on the next line.
- A supplied detail or an ask for one can be missed, as "I've included a photo" is.
- A detail can be seen where there's none, as the colour is in the name "Jo Brown".

The rest are smaller:

- A correction can move to a sentence in the same words. Set aside the first of two "Is it in stock?" and delete it, and the second is set aside.
- Corrections can go or stay wrongly. They go if the email is deleted and brought back by Ctrl+Z, and stay if another is pasted that differs only by its order number.
- A card can show the wrong words, such as "tomorrow" for "the day after tomorrow".
- Some plain answers are missed, such as "It will arrive on Christmas Eve". For "Is it oak? How wide is it?", "Yes. It's 80 cm." leaves the width.
- The words for yes and no aren't all treated alike. "Certainly not" answers a request to refund a chipped mug, and "Absolutely not" doesn't.
- A promise about "one of them" defers the whole of a list in one sentence, and none of a bulleted list.

## Speed

The whole reply is read again at each key. These are the times for one key, with the drawing, as measured in Chromium on 9 January 2027.

| The email has | Words in the reply | One key takes about |
|-|-|-|
| 8 requests | 230 | 10 ms |
| 4 problems | 110 | 5 ms |
| 40 requests | 1,200 | 25 ms |
| a bulleted list of 40 items | 1,100 | 25 ms |
| 40 broken things | 1,100 | 25 ms |
| 40 late things | 1,200 | 50 ms |
| 40 requests that each list two things | 1,200 | 65 ms |
| 8 requests | 3,400, with no full stop | 60 ms |

## A map of the code

The code is in site/src. An email and a reply pass through the folders in this order.

| Folder | Its job |
|-|-|
| text/ | It cuts mail into lines, sentences and words, and finds set phrases. |
| english/ | It holds most of the word lists, with a folder for each subject. |
| email/ | It finds the customer's requests, order numbers and details. |
| problems/ | It finds their problems, and the requests that stand for them. |
| reply/ | It cuts the reply into statements, and reads their dates. |
| linking/ | It guesses which statement goes with which card. Start at `aims_of` in linking.stet, which runs the passes in order. |
| answers/ | It decides what a link is worth. Start at status.stet. |
| review/ | It brings all that together with the warnings and the clerk's corrections. |
| page/ | It draws the page and copies the reply. app.stet lays the page out, and desk.stet holds the saved work. |

The code calls a list in one sentence an *inline* list, and one on separate lines a *bulleted* list. tests/ has a file for each group of rules, app.tests works the page, and the other tests lie beside their code. To check a change, run this:

    stet prove --thorough && stet test --thorough --scripts

The page uses Stet's look, icons, menus, dialog, toasts and tooltips. It leaves two parts that might have fitted. extra/code_view's `CodeField` is for code, and has one kind of mark, where the letters need several with numbers on them. extra/panes would put dividers where the threads run, and the three columns have to scroll as one. The threads use CSS anchor positioning. Without that, or on a narrow screen, the numbers show the links.
