import ./views/checklist { Checklist }
import ./views/letters { EmailSheet, ReplySheet }
import ./views/threads { Threads }

view Page() {
  <main class="desk">
    <EmailSheet/>
    <Checklist/>
    <ReplySheet/>
    <Threads/>
  </main>
}
