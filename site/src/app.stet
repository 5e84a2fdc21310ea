import widgets/dialog
import widgets/toasts
import widgets/tooltips
import ./desk
import ./views/checklist { Checklist }
import ./views/letters { EmailSheet, ReplySheet }
import ./views/threads { Threads }
import ./views/top_bar { TopBar }
import ./views/welcome { Welcome }

view Page() {
  <TopBar/>
  <main class="desk">
    <EmailSheet/>
    if desk.is_empty {
      <Welcome/>
    } else {
      <Checklist/>
      <ReplySheet/>
      <Threads/>
    }
  </main>
  <dialog.ConfirmDialog/>
  <toasts.ToastList/>
  <tooltips.Tooltips/>
}
