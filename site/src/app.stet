import ./views/checklist { Checklist }
import ./views/letters { EmailSheet, ReplySheet }

view Page() {
  <main class="desk">
    <EmailSheet/>
    <Checklist/>
    <ReplySheet/>
  </main>
}
