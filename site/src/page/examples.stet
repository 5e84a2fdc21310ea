// Emails to try the page on. All but the last come with a hurried reply that needs mending.
pub data Example { key title: Text, summary: Text, email: Text, reply: Text }

pub const examples = [
  Example {
    title: "A birthday teapot",
    summary: "Four questions, and a hurried reply to finish",
    email: """
      Hello,

      I ordered the stoneware teapot on 2 January (order 48213) for my mum's birthday. When will it arrive? Could you gift wrap it, and how much would that cost?

      Also, is it dishwasher safe?

      Thanks,
      Priya

      On 1 Jan, Priya wrote:
      > Do you have the teapot in green?
      """,
    reply: """
      Hi Priya,

      Thanks for order 48231. It should be with you very soon.

      Yes, we can gift wrap it for £3.

      I'll check whether it's dishwasher safe.
      """,
  },
  Example {
    title: "A cracked lamp",
    summary: "The reply asks for things he’s already sent",
    email: """
      Hi,

      My desk lamp (order #LM-20917) came with a crack in the shade. I've attached a photo. Please send a replacement shade to 14 Mill Lane, Leeds LS6 2AB, and let me know how long that will take.

      Do I need to return the broken one?

      Tom
      """,
    reply: """
      Hi Tom,

      I'm so sorry about that. We'll send a replacement shade.

      Could you give me your order number and a photo of the damage?
      """,
  },
  Example {
    title: "An upset customer",
    summary: "A complaint that asks nothing, and a reply that only says sorry",
    email: """
      Hello,

      My vase arrived broken and I was charged twice. The candlesticks still haven't arrived.

      Very disappointed.
      Maria
      """,
    reply: """
      Hi Maria,

      I'm so sorry about the vase.

      I'll look into the second payment.

      The candlesticks will arrive on Friday.
      """,
  },
  Example {
    title: "Sent from a phone",
    summary: "No question marks, and a blank page to fill",
    email: """
      hiya
      do you ship to ireland and how much is postage
      also wondering when the walnut boards are back in stock
      how wide is the large one

      Sent from my phone
      """,
    reply: "",
  },
]
