// Two Lakes and a Pipe: draw two dams and a tunnel, and keep a town's lights on for a day.
import ./views/coach { Coach }
import ./views/map { ValleyMap }

view Page() {
  <div class="page dark">
    <header><h1>"Two Lakes " <em>"and a"</em> " Pipe"</h1></header>
    <main>
      <Coach/>
      <ValleyMap/>
    </main>
  </div>
}
