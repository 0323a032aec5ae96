import ./views/questions { Questions }
import ./views/verdict { Verdict }

view Page() {
  <main>
    <header>
      <hgroup>
        <h1>"Should I take this offer?"</h1>
        <p>"Weigh the money in hand against the chance of a better buyer."</p>
      </hgroup>
    </header>
    <div class="desk">
      <div class="findings"><Verdict/></div>
      <div class="asking"><Questions/></div>
    </div>
  </main>
}
