// The controls by which the clerk overrules the page's guesses.
import icons { Icon }
import widgets/menus
import ../../desk
import ../../review/review { Item }
import ../../text/words { wording }

pub view LinkMenu(item: Item) {
  <menus.Menu
    class="ghost icon small"
    popup_class="sentences"
    aria-label="Link sentences to request {item.number}"
    data-tip="Choose the sentences that answer this"
  >
    view label() { <Icon name={icons.link}/> }
    if desk.review.statements.is_empty() {
      <menus.MenuItem on.click={Window.focus("reply")}>
        "Write some of your reply first"
      </menus.MenuItem>
    }
    for at, statement in desk.review.statements key at {
      is_linked = item.is_linked_to(statement)
      <menus.CheckboxItem
        checked={is_linked}
        on.click={desk.set_link(item.key, desk.review.statement_keys[at], not is_linked)}
      >
        {statement.text}
      </menus.CheckboxItem>
    }
  </menus.Menu>
}

pub view AddRequestMenu() {
  live others = desk.email.sentences_left()

  if not @others.is_empty() {
    <menus.Menu class="ghost small" popup_class="sentences">
      view label() { <Icon name={icons.plus}/>"Add a missed request" }
      for sentence in @others key sentence.span.start {
        <menus.MenuItem on.click={desk.add_request(wording(sentence.words))}>
          {sentence.span.cut_from(desk.email_text)}
        </menus.MenuItem>
      }
    </menus.Menu>
  }
}
