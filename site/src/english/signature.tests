import ../text/quoting { lines_of }

// A slash stands for a line break.
fn signature(written: Str) -> Text {
  reply = written.replace("/", "\n")
  parts_of(reply, lines_of(reply))
    .filter(it => it.is_signature)
    .flat_map(it => it.lines.map(line => line.text).filter(text => not text.is_empty()))
    .join("/")
}

test signature {
  "It's late//With gratitude,/Sam/9am-5pm"         => "Sam/9am-5pm"
  "Regards,/Sam/P.S. It's oak./9am-5pm"            => "Regards,/Sam/9am-5pm"
  "It's late. Kind regards, Sam, 9am-5pm"          => "Kind regards, Sam, 9am-5pm"
  "It's late. Thanks!/Sam/9am-5pm"                 => "Thanks!/Sam/9am-5pm"
  "It's late.//Thanks!/We open at 9am."            => "Thanks!/We open at 9am."
  "Hi Jo,//Thanks,/9am-5pm"                        => "Thanks,/9am-5pm"
  "Hi Jo,//Thanks!/Sam | 9am-5pm"                  => "Thanks!/Sam | 9am-5pm"
  "Hi Jo,//Thanks!/Émile/9am-5pm"                  => "Thanks!/Émile/9am-5pm"
  "Regards,/Sam//PS: It's oak./It's £4.//9am-5pm"  => "Regards,/Sam/9am-5pm"
  "Regards,/Sam//P.S.//It's oak.//P.P.S. It's £4." => "Regards,/Sam"
  "Regards,/Sam//> Is it oak?//Yes.//9am-5pm"      => "Regards,/Sam/9am-5pm"
}

test "what only looks like a sign-off begins no signature" {
  reply = each(
    "",
    "Jo/It ships today.",
    "Re: your lamp//Dear Jo//It ships today.",
    "Thanks!/By Friday",
    "Hi Jo,//Thanks!//Friday.",
    "Hi Jo,//Thanks,//It ships today.",
    "Thanks Jo,/It ships today.",
    "Thanks, Jo!/It ships today.",
    "Thanks Jo, it ships today",
    "I have the photo. Thanks!//It ships today.",
    "It's late./Thanks for waiting./It ships today.",
    "It's late./Best wishes for the wedding./It ships today.",
    "It's late./Yours ships today.",
    "It's late.//Delivery/Friday",
    "Send it to:/Oak Shop/14 Mill Lane/Leeds//Refunds take a week.",
    "> Is it oak?/> Regards,/> Jo//Yes.//It ships today.",
  )
  expect signature(reply) == ""
}

test "a later sign-off shows that the reply went on" {
  body = each("It's late./Thanks!/It ships today.", "It's late.//Blue Mug/£4")
  expect signature("{body}//Thanks,/Sam") == "Thanks,/Sam"
}
