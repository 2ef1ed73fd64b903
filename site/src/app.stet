import widgets/toasts
import widgets/tooltips
import ./sound/speaker { Speaker, WebAudio }
import ./views/families { Families }
import ./views/pairings { Pairings }

with Speaker = WebAudio {}

view Page() {
  <main>
    <h1>"Two Tunes Get Married"</h1>
    <Families/>
    <Pairings/>
    <toasts.ToastList/>
    <tooltips.Tooltips/>
  </main>
}
