import icons { Icon }
import widgets/tooltips
import ./views/machine { Machine }
import ./views/network { Network }
import ./views/verdict { Verdict }

view Page() {
  <div class="app">
    <header class="top-bar">
      <h1><Icon name={icons.banknote}/>"Cash Machine Note Rules"</h1>
      <p>"Customers want small notes. The machines have to last through payday."</p>
    </header>
    <main>
      <div class="results">
        <Verdict/>
        <Network/>
        <Machine/>
      </div>
    </main>
    <tooltips.Tooltips/>
  </div>
}
