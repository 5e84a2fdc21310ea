// One request, with what it needs and how the reply has met it.
import icons { Icon }
import ../../desk
import ../../english/problems/soothing { soothes }
import ../../review/review { Item }
import ./correcting { LinkMenu }

pub view RequestCard(item: Item) {
  <li class="request tone-{item.status.name}">
    <header>
      <span class="numeral" style.anchor-name="--card-{item.number}">{item.number}</span>
      <strong class="verdict">
        {item.status.label}
        match item.status {
          :open => {}
          :deferred => <Icon name={icons.clock}/>
          :answered => <Icon name={icons.check}/>
        }
      </strong>
      <Tools item={item}/>
    </header>
    if item.request.problem is some(problem) { <p class="kind">{problem.kind.label}</p> }
    <h3>{item.request.text}</h3>
    <p class="need">{explanation(item)}</p>
    if not item.request.listed.is_empty() {
      <ul class="things">
        for i, thing in item.request.listed key i {
          status = item.status_of_thing(i)
          <li class="tone-{status.name}">"{thing.text}: " <b>{status.label}</b></li>
        }
      </ul>
    }
    for link in item.evidence() key link.statement.span.start {
      <blockquote class="tone-{item.effect_of(link).name}">
        if link.defers(item.request) and item.status != :deferred { <b>"Deferred: "</b> }
        {link.statement.text}
      </blockquote>
    }
  </li>
}

view Tools(item: Item) {
  <div class="tools">
    <button
      class="ghost icon small"
      aria-label="Quote request {item.number} in the reply"
      data-tip="Quote it, and answer underneath"
      on.click={desk.quote(item.request.text)}
    >
      <Icon name={icons.reply}/>
    </button>
    <LinkMenu item={item}/>
    <button
      class="ghost icon small"
      aria-label="Set request {item.number} aside"
      data-tip="Set aside: it needs no answer"
      on.click={desk.set_aside(item.key)}
    >
      <Icon name={icons.x}/>
    </button>
  </div>
}

fn explanation(item: Item) -> Text {
  need = item.request.need
  is_for_problem = need == :remedy or (item.request.seeks_redress() and need != :when)
  match item.status {
    :open if item.links.is_empty() => "Needs {need.label}"
    :open if item.links.any(link => item.effect_of(link) != :open) =>
      "Still needs {item.still_owed()}"
    :open if is_for_problem and item.links.any(link => soothes(link.statement.words)) =>
      "Still needs putting right: sorry alone doesn’t put it right"
    :open => "Mentioned, but still needs {need.label}"
    :deferred if need == :remedy => "Still needs putting right"
    :deferred => "You’ll still owe them {item.still_owed()}"
    :answered => {
      answers = item.links.filter(link => link.settles(item.request))

      // The lamp's price mustn't pass for that of the whole list.
      whole = answers.filter(link => link.left_out.is_empty())
      if whole.filter_map(link => link.value_for(item.request)).last() is some(value) {
        return "Has {need.label}: {value}"
      }

      if answers.all(link => link.strength == :by_hand) {
        "Linked by you"
      } else if need == :remedy {
        "Dealt with in your reply"
      } else {
        "Has {need.label}"
      }
    }
  }
}
