import widgets/toasts
import ./sound/speaker { Speaker, WebAudio }
import ./views/pairings { Pairings }

with Speaker = WebAudio {}

view Page() {
  <main>
    <h1>"Two Tunes Get Married"</h1>
    <Pairings/>
    <toasts.ToastList/>
  </main>
}
