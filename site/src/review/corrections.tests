fn dressed(message: Str, footer_lines: u8, quoted_lines: u8) -> Text {
  footer = "\nSent from the contact form.".repeat(footer_lines)
  "Hello,\n{message}{footer}{"\n> Thanks for your order.".repeat(quoted_lines)}"
}

test "however much is round the message, an edit keeps the email and another's doesn't" (
  footer_lines: u8,
  quoted_lines: u8,
) {
  message = "This is Jo Lee. Is it oak?"
  email = dressed(message, footer_lines, quoted_lines)
  for edited in ["This is Joe Lee. Is it oak?", "Is it oak?", "{message} Is it big?"] {
    expect is_same_email(email, dressed(edited, footer_lines, quoted_lines))
  }

  expect is_same_email(email, dressed(message, footer_lines, 0))
  for other in ["This is Al Roy. Is it oak?", "Zoë here. Is it oak?"] {
    expect not is_same_email(email, dressed(other, footer_lines, quoted_lines))
  }

  expect not is_same_email(email, "")
}
