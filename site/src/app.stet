import icons { Icon }
import ./views/sill { Sill }
import ./views/street { Street }
import ./views/ticket { Ticket }
import ./views/wall { Wall }

view Page() {
  var is_choosing = false

  <div class="shop light">
    <header class="fascia">
      <h1>"One Chain for Everything"</h1>
      <button class="ghost" aria-label="Windows" on.click={@is_choosing = true}>
        <Icon name={icons.layout_grid}/>
        <span class="wide-only">"Windows"</span>
      </button>
    </header>
    <div class="awning"></div>
    <main>
      <div class="frame"><Wall/><Sill/></div>
      <Ticket/>
    </main>
    if @is_choosing { <Street on.close={@is_choosing = false}/> }
  </div>
}
