// One request, with what it needs and how the reply has met it.
import icons { Icon }
import ../review { Item }

pub view RequestCard(item: Item) {
  <li class="request tone-{item.status.name}">
    <header>
      <span class="numeral" style.anchor-name="--card-{item.number}">{item.number}</span>
      <strong class="verdict">
        {item.status.label}
        match item.status {
          :open => {}
          :deferred => <Icon name={icons.clock}/>
          :answered => <Icon name={icons.check}/>
        }
      </strong>
    </header>
    <h3>{item.request.text}</h3>
    <p class="need">{explanation(item)}</p>
    for link in item.evidence() key link.statement.span.start {
      <blockquote class="tone-{item.effect_of(link).name}">
        if link.defers() and item.status != :deferred { <b>"Deferred: "</b> }
        {link.statement.text}
      </blockquote>
    }
  </li>
}

fn explanation(item: Item) -> Text {
  need = item.request.need
  match item.status {
    :open if item.links.is_empty() => "Needs {need.label}"
    :open => "Mentioned, but still needs {need.label}"
    :deferred => "You’ll still owe them {need.label}"
    :answered => {
      answers = item.links.filter(link => link.settles(need))
      if answers.filter_map(link => link.statement.value_for(need)).last() is some(value) {
        return "Has {need.label}: {value}"
      }

      if answers.all(link => link.strength == :by_hand) {
        "Linked by you"
      } else {
        "Has {need.label}"
      }
    }
  }
}
