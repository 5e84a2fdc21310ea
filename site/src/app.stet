import widgets/dialog
import widgets/toasts
import widgets/tooltips
import ./views/checklist { Checklist }
import ./views/letters { EmailSheet, ReplySheet }
import ./views/threads { Threads }
import ./views/top_bar { TopBar }

view Page() {
  <TopBar/>
  <main class="desk">
    <EmailSheet/>
    <Checklist/>
    <ReplySheet/>
    <Threads/>
  </main>
  <dialog.ConfirmDialog/>
  <toasts.ToastList/>
  <tooltips.Tooltips/>
}
