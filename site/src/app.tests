import test_tabs { css, open_tab }

with test_tabs

const lamp = """
  It's order 48213. When will my lamp arrive? Can you wrap it, and how much is that?

  > Is it sold in green?
  """

test "requests are listed, and are settled one by one as the reply is written" {
  tab = open_tab("/")
  tab.type(css("#email"), lamp)
  expect tab.texts(css(".request h3"))
    == ["When will my lamp arrive?", "Can you wrap it", "how much is that?"]
  expect tab.texts(css(".need"))
    == ["Needs a date or time span", "Needs a yes or no", "Needs an amount"]
  expect tab.is_visible("Ignored 1 question in quoted older mail.")

  tab.type(css("#reply"), "It will arrive soon.")
  expect tab.texts(css(".verdict")) == ["Not answered", "Not answered", "Not answered"]
  expect tab.texts(css(".need"))[0] == "Mentioned, but still needs a date or time span"

  tab.type(css("#reply"), "It will arrive on Friday. I'll check the price by Monday.")
  expect tab.texts(css(".verdict")) == ["Answered", "Not answered", "Deferred"]
  expect tab.texts(css(".need"))
    == ["Has a date or time span: Friday", "Needs a yes or no", "You’ll still owe them an amount"]
  expect tab.texts(css(".request blockquote"))
    == ["It will arrive on Friday", "I'll check the price by Monday"]
}

test "both letters are highlighted by status" {
  tab = open_tab("/")
  tab.type(css("#email"), lamp)
  tab.type(css("#reply"), "Hi Zoë 🎁\nYes, we wrap for £3. I’ll ask the courier.")
  expect tab.texts(css(".email mark.tone-answered")) == ["Can you wrap it", "how much is that?"]
  expect tab.texts(css(".email mark.tone-deferred")) == ["When will my lamp arrive?"]
  expect tab.texts(css(".email mark.tone-quoted")) == ["> Is it sold in green?"]
  expect tab.texts(css(".email u")) == ["48213"]
  expect tab.texts(css(".reply mark.tone-answered")) == ["Yes, we wrap for £3"]
  expect tab.attribute(css(".reply mark.tone-answered"), "data-numbers") == "2+3"
  expect tab.texts(css(".reply mark.tone-deferred")) == ["I’ll ask the courier"]
}

test "an email that asks nothing says so, and a promise still shows as deferred" {
  tab = open_tab("/")
  tab.type(css("#email"), "Thanks, it's lovely.")
  tab.type(css("#reply"), "I'll check.")
  expect tab.is_visible("No requests were found in this email.")
  expect tab.texts(css(".reply mark.tone-deferred")) == ["I'll check"]
}

test "work outlasts a reload, and each tab has its own" {
  first = open_tab("/")
  second = open_tab("/")
  first.type(css("#email"), lamp)
  second.type(css("#email"), "Is it blue?")
  first.type(css("#reply"), "By Friday.")
  second.type(css("#reply"), "Yes.")
  first.reload()
  expect first.value(css("#email")) == lamp and first.value(css("#reply")) == "By Friday."
  expect second.value(css("#reply")) == "Yes."
}

test "threads join each request to its card, and the card to its own sentence" {
  tab = open_tab("/")
  tab.type(css("#email"), "Is it oak? When will it arrive?")
  tab.type(css("#reply"), "Hi. It will arrive today.")
  expect tab.count(css(".thread.asked")) == 2 and tab.count(css(".thread.told")) == 1
  asked = tab.attribute(css(".asked.tone-answered"), "style") else ""
  told = tab.attribute(css(".told.tone-answered"), "style") else ""
  expect asked.contains("--email-11") and asked.contains("--card-2")
  expect told.contains("--card-2") and told.contains("--reply-4")
  expect (tab.attribute(css(".reply mark"), "style") else "").contains("--reply-4")
}

test "a wrong order number is flagged, and one press mends it" {
  tab = open_tab("/")
  tab.type(css("#email"), "Subject: Order 48213\n\n{lamp}")
  tab.type(css("#reply"), "Zoë, order #48231 is here.")
  expect tab.texts(css(".slip p")) == ["You wrote order 48231, but theirs is 48213."]
  expect tab.texts(css(".reply u")) == ["48231"]
  tab.click("Use 48213")
  expect tab.value(css("#reply")) == "Zoë, order #48213 is here."
  expect tab.count(css(".slip")) == 0 and tab.is_focused(css("#reply"))
}

test "asking for what was supplied is warned of, and asking for anything else isn't" {
  tab = open_tab("/")
  tab.type(css("#email"), lamp)
  tab.type(css("#reply"), "Could you send your address and order number?")
  expect tab.texts(css(".slip p"))
    == ["You ask for the order number, but they’ve already supplied it: “48213”"]
  tab.type(css("#email"), "Why?")
  expect tab.count(css(".slip")) == 0
}
