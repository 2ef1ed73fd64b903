import ./views/pairings { Pairings }

view Page() {
  <main>
    <h1>"Two Tunes Get Married"</h1>
    <Pairings/>
  </main>
}
