// What shows beside the email's sheet until there's something on the desk.
import icons { Icon }
import ../../answers/status { Status }
import ../../desk
import ../examples { examples }

pub view Welcome() {
  <div class="welcome">
    <h2>"They asked three things." <br/> <em>"Did you answer all three?"</em></h2>
    <p class="pitch">
      "Paste in a customer’s email, and each request is picked out. As you write back, your sentences link to the ones they settle."
    </p>
    <div class="specimens">
      <Specimen asked="Can you gift wrap it?" told="Yes, we’d be glad to." status={:answered}/>
      <Specimen asked="How much is postage?" told="I’ll check the price." status={:deferred}/>
      <Specimen asked="When will it arrive?" told="It’s due very soon." status={:open}/>
    </div>
    <h3>"No email to hand? Try one of these."</h3>
    <div class="examples">
      for example in examples {
        <button class="plain" aria-label={example.title} on.click={desk.open(example)}>
          <strong>{example.title}<Icon name={icons.arrow_right}/></strong>
          <small>{example.summary}</small>
        </button>
      }
    </div>
    <p class="privacy">
      <Icon name={icons.lock}/>"Nothing you paste leaves this browser tab. It reads English only."
    </p>
  </div>
}

view Specimen(asked: Str, told: Str, status: Status) {
  <div class="specimen tone-{status.name}">
    <span>{asked}</span>
    <b>{status.label}</b>
    <span>{told}</span>
  </div>
}
