// The warnings under the reply.
import icons { Icon }
import ../../desk
import ../../english/details/order_numbers { Code }

pub view WarningList() {
  <div id="warnings" aria-live="polite">
    for i, code in desk.review.wrong_numbers key i { <WrongNumber code={code}/> }
    for i, ask in desk.review.needless_asks key i {
      <Warning>
        <p>
          "You ask for {ask.asked.detail.label}, but they’ve already supplied it: "
          <b>"“{ask.given.span.cut_from(desk.email_text)}”"</b>
        </p>
      </Warning>
    }
  </div>
}

view WrongNumber(code: Code) {
  <Warning>
    <p>
      "You wrote order "
      <b>{code.span.cut_from(desk.reply)}</b>
      if desk.order_numbers.is_empty() {
        ", but they say that it isn’t theirs."
      } else {
        ", but theirs is "
        <b>{desk.order_numbers.join(" or ")}</b> "."
      }
    </p>
    for number in desk.order_numbers {
      <button class="small" on.click={use_number(code, number)}>"Use {number}"</button>
    }
  </Warning>
}

fn use_number(code: Code, number: Str) {
  reply = desk.reply
  desk.write_reply("{reply[..code.span.start]}{number}", reply[code.span.end..])
}

view Warning(children: view()) {
  <div class="slip tone-wrong"><Icon name={icons.triangle_alert}/>children()</div>
}
