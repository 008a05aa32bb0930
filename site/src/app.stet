import ./views/sill { Sill }
import ./views/ticket { Ticket }
import ./views/wall { Wall }

view Page() {
  <div class="shop light">
    <header class="fascia"><h1>"One Chain for Everything"</h1></header>
    <div class="awning"></div>
    <main>
      <div class="frame"><Wall/><Sill/></div>
      <Ticket/>
    </main>
  </div>
}
